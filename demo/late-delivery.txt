Contract    Signal equipment for Musterstadt
Base month  2024-03
Index lag   2 months
Product     signal-head
Due         2026-02-27
Delivered   2026-04-14, delayed by the supplier

Price on the delivery date, 2026-04-14

  Index wages (2016=100)
    Link 2025-12     136.1 (2016=100) = 100.6 (2025=100)
    Base 2024-03     128.4
    Current 2026-02  103.2 (2025=100) × 136.1 / 100.6 ≈ 139.6175
    Change           +8.7364% (current / base = 1.087364)

  Index metals (2020=100)
    Link sum of 2025  1658.9 (2020=100) = 1200 (2025=100)
    Base 2024-03      131
    Current 2026-02   106.1 (2025=100) × 1658.9 / 1200 ≈ 146.6744
    Change            +11.9652% (current / base = 1.119652)
    After cap         +10.0000% (at most 10% up)

  Share   Percent  Factor    Weighted
  fixed       20%  1.000000  20%
  wages       50%  1.087364  54.3682%
  metals      30%  1.100000  33%
  Total      100%            107.3682%

  Change           +7.3682% (weighted total = 1.073682)
  After threshold  +7.3682% (2% exceeded, so the whole change counts)
  After cap        +7.3682% (at most 15% up)
  Unit price       EUR 1250.00 × 1.073682 = EUR 1342.10

Price on the due date, 2026-02-27

  Index wages (2016=100)
    Base 2024-03     128.4
    Current 2025-12  136.1
    Change           +5.9969% (current / base = 1.059969)

  Index metals (2020=100)
    Base 2024-03     131
    Current 2025-12  142.4
    Change           +8.7023% (current / base = 1.087023)
    After cap        +8.7023% (at most 10% up)

  Share   Percent  Factor    Weighted
  fixed       20%  1.000000  20%
  wages       50%  1.059969  52.99845%
  metals      30%  1.087023  32.61069%
  Total      100%            105.60914%

  Change           +5.6091% (weighted total = 1.056091)
  After threshold  +5.6091% (2% exceeded, so the whole change counts)
  After cap        +5.6091% (at most 15% up)
  Unit price       EUR 1250.00 × 1.056091 = EUR 1320.11

The supplier was late, so the lower of the two prices applies.

Invoice: 24 × EUR 1320.11 = EUR 31682.64

Levels after ≈ are shown to 4 places, but are used unrounded. Factors are rounded
to 6 places and prices to the cent, with a half going up. Prices are before VAT.
