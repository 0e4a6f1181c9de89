import ./samples { month, wage_chain, wages }

fn level(chain: [Series], at: Str) -> Points {
  Points.units(
    read_month(chain, month(at)).level.rounded().to_int() else panic("a test's level is small")
  )
}

test "series that overlap are linked in the old one's last month" {
  chain =
    wage_chain([wages(2015, "2021-01", "118 120"), wages(2020, "2021-01", "101 102 102 107.1")])
  expect level(chain, "2021-01") == 118
  expect level(chain, "2021-02") == 120
  expect level(chain, "2021-03") == 120
  expect level(chain, "2021-04") == 126
}

test "series that don't overlap are linked by the new base year's average" {
  chain = wage_chain([
    wages(2015, "2020-01", "119 ".repeat(6) + "121 ".repeat(6)),
    wages(2020, "2021-01", "100 105"),
  ])
  expect level(chain, "2021-01") == 120
  expect level(chain, "2021-02") == 126
}

test "two rebasings are linked one after the other, with no rounding between them" {
  chain = wage_chain([
    wages(2015, "2025-01", "100"),
    wages(2020, "2025-01", "300 330"),
    wages(2024, "2025-02", "70 77"),
  ])
  expect level(chain, "2025-02") == 110
  expect level(chain, "2025-03") == 121
}

test "a series that its predecessor outlived is passed over" {
  chain = wage_chain([
    wages(2015, "2025-01", "140 150"),
    wages(2020, "2025-01", "120"),
    wages(2024, "2025-02", "100 102"),
  ])
  expect level(chain, "2025-03") == 153
}

test "a month before, between or after the published ones is refused" {
  chain = wage_chain([wages(2015, "2021-02", "120"), wages(2015, "2021-04", "120")])
  at = each("2021-01", "2021-03", "2021-05")
  expect level(chain, at) fails Refusal.missing_value("wages", 2015, _)
}

test "a gap in the overlap is refused, and no other link is tried" {
  chain = wage_chain([
    wages(2015, "2020-01", "120 ".repeat(14)),
    wages(2020, "2021-01", "100"),
    wages(2020, "2021-03", "100"),
  ])
  expect level(chain, "2021-02") == 120
  expect level(chain, "2021-03") fails Refusal.missing_link_value("wages", 2020, _)
}

test "a base year is no link once the old series has gone on past it" {
  chain = wage_chain([
    wages(2015, "2020-01", "120 ".repeat(13)),
    wages(2020, each("2021-02", "2021-03"), "100 100"),
  ])
  expect level(chain, "2021-01") == 120
  expect level(chain, "2021-03") fails Refusal.missing_link_value("wages", 2020, _)
}

test "eleven months don't make a base year" {
  chain = wage_chain([wages(2015, "2020-02", "120 ".repeat(11)), wages(2020, "2021-01", "100")])
  expect level(chain, "2021-01") fails Refusal.missing_link_value("wages", 2015, _)
}

test "a base year whose total overflows is refused" {
  chain = wage_chain([
    wages(2015, "2020-01", "900000000000000 ".repeat(12)),
    wages(2020, "2021-01", "100"),
  ])
  expect level(chain, "2021-01") fails Refusal.too_large
}
