import ./samples { tables_with }

fn describe(tables: Tables, index: Str, base_year: Year) -> List<Text>? {
  chain = try tables.chain(index, base_year)
  chain.map(series => "{series.base_year}: {series.first_month} to {series.last_month}")
}

test "unsorted rows become a chain of series for each index" {
  tables = tables_with([
    """
      wages,2025,2026-02,102.0
      wages,2016,2025-12,140.0
      metals,2020,2024-01,130.0
      wages,2025,2025-12,101.0
      wages,2016,2024-01,125.0
      """,
  ])
  expect describe(tables, "wages", 2016) == ["2016: 2024-01 to 2025-12", "2025: 2025-12 to 2026-02"]
  expect describe(tables, "wages", 2025) == ["2025: 2025-12 to 2026-02"]
  expect describe(tables, "wages", 2020) is none
  expect describe(tables, "glass", 2020) is none
}

test "a row may be repeated, but not contradicted" {
  row = "wages,2016,2024-01,125.0\n"
  expect tables_with([row, row]) == tables_with([row])
  expect tables_with([row, "wages,2016,2024-01,125.1"]) fails Conflict { .. }
}
