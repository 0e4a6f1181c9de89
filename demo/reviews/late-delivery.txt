Contract     Signal equipment for Beispielburg
Base month   2023-03
Index lag    2 months
Product      signal-head
Due          2026-12-18
Delivered    2027-01-08, delayed by the supplier
Reviews      every 12 months from 2024-01
Next review  2028-01

Formula price at the review of 2024-01

  Index wages (2016=100)
    Base 2023-03     121
    Current 2023-11  123.2
    Change           +1.8182% (current / base = 1.018182)

  Index metals (2020=100)
    Base 2023-03     127.5
    Current 2023-11  129
    Change           +1.1765% (current / base = 1.011765)
    After cap        +1.1765% (at most 10% up)

  Share   Percent  Factor    Weighted
  fixed       20%  1.000000  20%
  wages       50%  1.018182  50.9091%
  metals      30%  1.011765  30.35295%
  Total      100%            101.26205%

  Change         +1.2621% (weighted total = 1.012621)
  Formula price  EUR 1250.00 × 1.012621 = EUR 1265.78

Formula price at the review of 2025-01

  Index wages (2016=100)
    Base 2023-03     121
    Current 2024-11  131.5
    Change           +8.6777% (current / base = 1.086777)

  Index metals (2020=100)
    Base 2023-03     127.5
    Current 2024-11  135.8
    Change           +6.5098% (current / base = 1.065098)
    After cap        +6.5098% (at most 10% up)

  Share   Percent  Factor    Weighted
  fixed       20%  1.000000  20%
  wages       50%  1.086777  54.33885%
  metals      30%  1.065098  31.95294%
  Total      100%            106.29179%

  Change         +6.2918% (weighted total = 1.062918)
  Formula price  EUR 1250.00 × 1.062918 = EUR 1328.65

Formula price at the review of 2026-01

  Index wages (2016=100)
    Base 2023-03     121
    Current 2025-11  135.9
    Change           +12.3140% (current / base = 1.123140)

  Index metals (2020=100)
    Base 2023-03     127.5
    Current 2025-11  133.1
    Change           +4.3922% (current / base = 1.043922)
    After cap        +4.3922% (at most 10% up)

  Share   Percent  Factor    Weighted
  fixed       20%  1.000000  20%
  wages       50%  1.123140  56.157%
  metals      30%  1.043922  31.31766%
  Total      100%            107.47466%

  Change         +7.4747% (weighted total = 1.074747)
  Formula price  EUR 1250.00 × 1.074747 = EUR 1343.43

Formula price at the review of 2027-01

  Index wages (2016=100)
    Link 2025-11     135.9 (2016=100) = 100.4 (2025=100)
    Base 2023-03     121
    Current 2026-11  103.1 (2025=100) × 135.9 / 100.4 ≈ 139.5547
    Change           +15.3344% (current / base = 1.153344)

  Index metals (2020=100)
    Base 2023-03     127.5
    Current 2026-11  141.6
    Change           +11.0588% (current / base = 1.110588)
    After cap        +10.0000% (at most 10% up)

  Share   Percent  Factor    Weighted
  fixed       20%  1.000000  20%
  wages       50%  1.153344  57.6672%
  metals      30%  1.100000  33%
  Total      100%            110.6672%

  Change         +10.6672% (weighted total = 1.106672)
  Formula price  EUR 1250.00 × 1.106672 = EUR 1383.34

History of the price, in EUR

  Review    Before  Formula    After  Step                   Threshold 2%  Cap 4% up  Cap 3% down
  2024-01  1250.00  1265.78  1250.00  held by the threshold         25.00      50.00        37.50
  2025-01  1250.00  1328.65  1300.00  held by the cap               25.00      50.00        37.50
  2026-01  1300.00  1343.43  1343.43  to the formula price          26.00      52.00        39.00
  2027-01  1343.43  1383.34  1383.34  to the formula price          26.87      53.74        40.30

A limit's amount is its percentage of the price before, rounded like a price. The price
stands if the formula price differs by no more than the threshold, and otherwise moves
to it, but by at most the cap. It returns to the original price if that would leave it
above the original while the formula price isn't, or below while the formula price isn't.

Price on the delivery date, 2027-01-08

  Unit price  EUR 1383.34, after the review of 2027-01

Price on the due date, 2026-12-18

  Unit price  EUR 1343.43, after the review of 2026-01

The supplier was late, so the lower of the two prices applies.

Invoice: 24 × EUR 1343.43 = EUR 32242.32

Levels after ≈ are shown to 4 places, but are used unrounded. Factors are rounded
to 6 places and prices to the cent, with a half going up. Prices are before VAT.
