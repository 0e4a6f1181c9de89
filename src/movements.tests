import ./samples { month, wage_chain, wages }

fn change(chain: [Series], base_months: Str, months: Str) -> Change {
  measure(chain, base_months.words().map(month), months.words().map(month)).change
}

test "a change is rounded to four places" {
  chain = wage_chain([wages(2015, "2024-01", "120 120 122 118")])
  expect change(chain, "2024-01", "2024-02") == 0
  expect change(chain, "2024-01", "2024-03") == 1.6667
  expect change(chain, "2024-01", "2024-04") == -1.6667
}

test "a half is rounded up, in the ratio" {
  chain = wage_chain([wages(2015, "2024-01", "200 200.0001 199.9999")])
  expect change(chain, "2024-01", "2024-02") == 0.0001
  expect change(chain, "2024-01", "2024-03") == 0
}

test "a drop from 137.3 to 101.7 by rebasing is no change" {
  chain = wage_chain([wages(2015, "2024-01", "137.3 137.3"), wages(2020, "2024-02", "101.7 101.7")])
  expect change(chain, "2024-01", "2024-03") == 0
}

test "drift within the new base year counts in January, unless there's a month in common" {
  older = wages(2015, "2025-01", "110 ".repeat(12))
  expect change(wage_chain([older, wages(2025, "2026-01", "102")]), "2025-12", "2026-01") == 2
  expect change(wage_chain([older, wages(2025, "2025-12", "102 102")]), "2025-12", "2026-01") == 0
}

test "an average may span a rebasing" {
  chain = wage_chain([wages(2015, "2024-01", "149 151 150"), wages(2020, "2024-03", "100 110")])
  expect change(chain, "2024-01 2024-02", "2024-03 2024-04") == 5
}

test "the largest rise is refused, and the largest fall is 100%" {
  chain = wage_chain([wages(2015, "2024-01", "0.0001 922337203685477.5807")])
  expect change(chain, "2024-01", "2024-02") fails Refusal.too_large
  expect change(chain, "2024-02", "2024-01") == -100
}
