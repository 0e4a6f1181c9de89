// These tests run the real main on a simulated machine.
import server/scenarios { CommandResult, run_command, write_file }
import ./samples {
  demo_contract, demo_indexes, demo_statement, novembers, reviewed_contract, reviewed_indexes,
  reviewed_prices, wages,
}

fn with_demo(scene: fn()) {
  scenarios.run(
    main,
    autostart: false,
    files: [("c.json", demo_contract), ("i.csv", demo_indexes)],
    scene,
  )
}

fn price(arguments: Str) -> CommandResult { run_command("c.json i.csv {arguments}") }

fn stopped(exit_code: u8, message: Str) -> CommandResult {
  CommandResult { exit_code, stderr: "indexed-price: {message}\n" }
}

test "the command prices a delivery that's late, excused or on time" with scenarios {
  with_demo(() => {
    late = "signal-head 2026-04-14 --due 2026-02-27 --quantity 24"
    expect price(late) == CommandResult { stdout: demo_statement }
    expect price("{late} --excused").stdout.contains("Invoice: 24 × EUR 1342.10 = EUR 32210.40\n")

    // 35% × 8.7364% + 50% × -2.0239% is 2.0458%, of which all but 1% counts.
    expect price("controller 2026-04-14").stdout
      .contains("Invoice: 1 × EUR 8487.85 = EUR 8487.85\n")
  })
}

test "a delivery that can't be priced exits with 1" with scenarios {
  with_demo(() => {
    expect price("pole 2026-04-14") == stopped(1, "the contract has no product pole")
    expect price("controller 2026-05-01") == stopped(1, "wages (2025=100) has no value for 2026-03")
    expect price("controller 2024-02-29")
      == stopped(1, "2024-02-29 is before the contract's base month, 2024-03")

    expect price("controller 2026-04-14 --quantity {Int.max_value()}")
      == stopped(1, "a figure is too large to calculate with")

    write_file("i.csv", demo_indexes.replace("wages,2016", "wages,2015"))
    expect price("controller 2026-04-14")
      == stopped(1, "the tables have no series wages (2016=100)")

    write_file("i.csv", demo_indexes.replace("metals,2020,2025-07,138.3\n", ""))
    expect price("signal-head 2026-04-14") == stopped(
      1,
      "metals (2020=100) has no value for 2025-07, which is needed to link two base years",
    )
  })
}

test "a bad file exits with 2, and says what's wrong" with scenarios {
  with_demo(() => {
    expect run_command("x.json i.csv controller 2026-04-14")
      == stopped(2, `contract: "x.json": no such file or folder`)

    write_file("i.csv", demo_indexes + "wages,2016,2024-03,128.5\n")
    expect price("controller 2026-04-14")
      == stopped(2, "index tables: wages (2016=100) has two different values for 2024-03")

    write_file("c.json", demo_contract.replace(`"percent": 35`, `"percent": 34.99`))
    expect price("controller 2026-04-14") == stopped(
      2,
      `contract: "products[1]": must have a fixed share and indexed shares that total exactly 100%`,
    )
  })
}

test "a bad command line exits with 2" with scenarios {
  with_demo(() => {
    for arguments in ["controller", "controller 2026-02-30", "controller 2026-04-14 --quantity 0"] {
      outcome = price(arguments)
      expect outcome.exit_code == 2 and outcome.stdout == ""
    }
  })
}

// What doesn't follow wages is fixed. Any further terms end with a comma.
fn product_json(id: Str, price: Str, on_wages: Int, terms: Str = "") -> Text {
  """
    \{"id": "{id}", "price": {price}, "fixed_percent": {100 - on_wages}, {terms}
     "shares": [\{"percent": {on_wages}, "index": "wages", "base_year": 2020}]}
    """
}

// A date in January is priced by the indexes of the November before.
fn contract_json(products: [Text], terms: Str = "") -> Text {
  """
    \{"name": "Signals", "base_month": "2024-01", "lag_months": 2, {terms}
     "products": [{products.join(", ")}]}
    """
}

const yearly: Str = `"reviews": {"first_month": "2025-01", "every_months": 12},`
const head_contract: Text = contract_json([product_json("head", "1000.00", 80)])

// Runs the command on files other than the demo's.
fn price_from(
  tables: Str,
  arguments: Str = "head 2025-01-15",
  contract: Str = head_contract,
) -> CommandResult {
  write_file("c.json", contract)
  write_file("i.csv", tables)
  price(arguments)
}

fn bills(outcome: CommandResult, amount: Str) -> Bool {
  outcome.exit_code == 0 and outcome.stdout.contains("Invoice: 1 × EUR {amount} = EUR {amount}\n")
}

fn stopped_by_extra(column: Str) -> CommandResult {
  stopped(
    2,
    "index tables: extra column {column}: tables separated by commas have only index, base_year, "
      + "month and value, so remove that column, or use semicolons with decimal commas",
  )
}

test "a decimal comma between commas gets no price" with scenarios {
  with_demo(() => {
    expect price_from("""
      index,base_year,month,value,note
      wages,2020,2024-01,100,final
      wages,2020,2024-06,103,9
      """)
      == stopped_by_extra(`"note"`)

    expect price_from("""
      index,base_year,month,note,value
      wages,2020,2024-01,final,100
      wages,2020,2024-06,103,9
      """)
      == stopped_by_extra(`"note"`)

    expect price_from("""
      index,base_year,month,value,
      wages,2020,2024-01,100,
      wages,2020,2024-06,103,9
      """)
      == stopped_by_extra("5")

    expect price_from("""
      index,base_year,month,value
      wages,2020,2024-01,100
      wages,2020,2024-06,103,9
      """)
      == stopped(
        2,
        "index tables: a row has a different number of cells than the header, on line 3",
      )
  })
}

test "an extra column between commas is refused though no row is mistyped" with scenarios {
  with_demo(() => {
    expect price_from("""
      source,index,base_year,month,value,note
      office,wages,2020,2024-01,100,final
      office,wages,2020,2024-06,103.9,final
      """)
      == stopped_by_extra(`"source"`)
  })
}

test "columns may be in any order, and extra between semicolons" with scenarios {
  with_demo(() => {
    tables = """
      month,value,base_year,index
      2024-01,100,2020,wages
      2024-11,103.9,2020,wages
      """
    with_notes = """
      index;base_year;month;value;note
      wages;2020;2024-01;100;final
      wages;2020;2024-11;103,9;2
      """
    reordered = price_from(tables, "head 2025-01-15 --quantity 24")
    expect reordered.stdout.contains("Invoice: 24 × EUR 1031.20 = EUR 24748.80\n")
    expect price_from(with_notes, "head 2025-01-15 --quantity 24") == reordered
  })
}

test "the command prints the demos' price lists, with and without reviews" with scenarios {
  with_demo(() => {
    expect price("--price-list 2026-04-14") == CommandResult {
      stdout: "product;original_price;price\nsignal-head;1250,00;1342,10\ncontroller;8400,00;8487,85\n",
    }

    write_file("c.json", reviewed_contract)
    write_file("i.csv", reviewed_indexes)
    expect price("--price-list 2027-01-08") == CommandResult { stdout: reviewed_prices }
  })
}

const capped: Str = `"review_limits": {"max_rise": 3},`

const head_and_pole: Text = contract_json(
  [product_json("head", "1000.00", 80, capped), product_json("pole", "1234.50", 100, capped)],
  yearly,
)

const header: Str = "index,base_year,month,value\n"
const risen_wages: Text = header + "wages,2020,2024-01,100\nwages,2020,2024-11,110\n"
const list_in_march: Str = "--price-list 2025-03-01"

test "a price list is printed whole, or not at all" with scenarios {
  with_demo(() => {
    expect price_from(risen_wages, list_in_march, head_and_pole) == CommandResult {
      stdout: "product;original_price;price\nhead;1000,00;1030,00\npole;1234,50;1271,54\n",
    }

    on_metals = head_and_pole.replace(`100, "index": "wages"`, `100, "index": "metals"`)
    expect price_from(risen_wages, list_in_march, on_metals)
      == stopped(1, "no price for pole: the tables have no series metals (2020=100)")
  })
}

test "a price list takes nothing that describes a delivery" with scenarios {
  with_demo(() => {
    for extra in [
      "head",
      "head 2025-03-01",
      "--due 2025-03-01",
      "--excused",
      "--quantity 1",
      "--quantity 2",
    ] {
      expect price_from(risen_wages, "{list_in_march} {extra}", head_and_pole)
        == stopped(2, "--price-list takes no PRODUCT, --due, --excused or --quantity (see --help)")
    }
  })
}

test "bad terms for reviews exit with 2" with scenarios {
  with_demo(() => {
    for (good, bad, message) in [
      ("2025-01", "2024-01", "must have its first review after its base month"),
      (`"every_months": 12`, `"every_months": 0`, `"reviews.every_months": must be at least 1`),
      (
        `"max_rise": 3`,
        `"max_fall": 101`,
        `"products[0].review_limits.max_fall": must be 0 to 100`,
      ),
      (yearly, "", "can't have review_limits without reviews"),
    ] {
      expect price_from(risen_wages, list_in_march, head_and_pole.replace(good, bad))
        == stopped(2, "contract: {message}")
    }
  })
}

fn with_round_to(contract: Str, round_to: Str) -> Text {
  contract.replace(`"products"`, `"round_to": ` + round_to + `, "products"`)
}

test "a bad round_to exits with 2" with scenarios {
  with_demo(() => {
    for round_to in ["0", "-1", "0.005", "null"] {
      outcome = price_from(risen_wages, list_in_march, with_round_to(head_and_pole, round_to))
      expect outcome.exit_code == 2 and outcome.stdout == ""
      expect outcome.stderr.starts_with(`indexed-price: contract: "round_to": `)
    }
  })
}

test "the command prices the demo with reviews in whole euros" with scenarios {
  with_demo(() => {
    write_file("c.json", with_round_to(reviewed_contract, "1"))
    write_file("i.csv", reviewed_indexes)
    expect price("--price-list 2027-01-08") == CommandResult {
      stdout: "product;original_price;price\nsignal-head;1250,00;1383,00\npole;640,00;690,00\n",
    }

    expect price("signal-head 2027-01-08 --quantity 24").stdout
      .contains("Invoice: 24 × EUR 1383.00 = EUR 33192.00\n")
  })
}

const ditto_sources: Str = """
  index;base_year;month;value;source
  wages;2020;2024-01;100;Statistik Austria
  wages;2020;2025-11;120;"
  wages;2020;2025-12;121;"
  wages;2025;2025-11;100,4;Statistik Austria
  wages;2025;2025-12;100,6;
  wages;2025;2026-11;104;
  """

const ditto_indexes: Str = """
  index,base_year,month,value
  wages,2020,2024-01,100
  wages,2020,2025-10,119
  ",2020,2025-11,120
  ",2020,2025-12,121
  wages,2025,2025-10,100.1
  wages,2025,2025-11,100.4
  wages,2025,2025-12,100.6
  wages,2025,2026-11,104
  """

test "ditto marks that would hide a row exit with 2" with scenarios {
  with_demo(() => {
    expect bills(price_from(ditto_sources.replace(`"`, "ditto"), "head 2027-01-08"), "1200.72")

    for (tables, line) in [(ditto_sources, 3), (ditto_indexes, 4)] {
      expect price_from(tables, "head 2027-01-08") == stopped(
        2,
        "index tables: the quote on line {line} starts a cell with a line break and three or more "
          + "separators, which could hide a row, so remove any ditto marks or stray quotes, or reword "
          + "that cell",
      )
    }
  })
}

fn price_with_notes(headings: Str, cells: Str) -> CommandResult {
  price_from("""
    index;base_year;month;value;{headings}
    wages;2020;2024-01;100,0;{cells}
    wages;2020;2024-11;110,5;{cells}
    """)
}

test "notes between semicolons don't get good tables refused" with scenarios {
  with_demo(() => {
    for (headings, cells) in [
      ("note", "\"Statistik Austria, Wien\nfinal, checked\""),
      ("note", "\"Statistik Austria; Wien\nfinal; checked\""),
      ("source (office, title, table, row, page, date)", ""),
      ("note;note", ";"),
    ] {
      expect bills(price_with_notes(headings, cells), "1084.00")
    }
  })
}

test "a second column of values exits with 2" with scenarios {
  with_demo(() => {
    expect price_with_notes("value", "100")
      == stopped(2, "index tables: two columns have the same name, on line 1")
  })
}

test "a misspelled heading exits with 2, as an extra column or a missing one" with scenarios {
  with_demo(() => {
    misspelled = risen_wages.replace("value", "valeu")
    expect price_from(misspelled) == stopped_by_extra(`"valeu"`)
    expect price_from(misspelled.replace(",", ";")) == stopped(
      2,
      "index tables: value: there's no column with this name (no field matches 'valeu'), on line 1",
    )
  })
}

test "an added row can move a link, and so change a review's price" with scenarios {
  with_demo(() => {
    contract = contract_json([product_json("head", "1000.00", 80)], yearly)
    tables = header
      + novembers("104")
      + wages(2020, "2025-01", "110 111 112 113 114 115 116 117 118 119 120 121")
      + wages(2025, "2026-11", "108")
    in_common = wages(2025, "2025-12", "104.8")
    expect bills(price_from(tables, "head 2027-01-08", contract), "1197.92")
    expect bills(price_from(tables + in_common, "head 2027-01-08", contract), "1197.56")
  })
}

test "a series that's older than the contract's is never used" with scenarios {
  with_demo(() => {
    tables = risen_wages + wages(2015, "2024-01", "120") + wages(2015, "2024-11", "150")
    expect bills(price_from(tables), "1080.00")
    expect price_from(tables.replace(wages(2020, "2024-01", "100"), ""))
      == stopped(1, "wages (2020=100) has no value for 2024-01")
  })
}

test "the first deliveries need the base month's value, in spite of the lag" with scenarios {
  with_demo(() => {
    tables = header + wages(2020, "2023-11", "99 99.5")
    expect price_from(tables, "head 2024-01-15")
      == stopped(1, "wages (2020=100) has no value for 2024-01")
    expect bills(price_from(tables + wages(2020, "2024-01", "100"), "head 2024-01-15"), "1000.00")
  })
}

test "an id is listed unaltered, 1.250 is EUR 1.25, and the last --quantity counts" with scenarios {
  with_demo(() => {
    contract = contract_json([product_json("=1+1", "1.250", 80)])
    expect price_from(risen_wages, "--price-list 2025-01-15", contract)
      == CommandResult { stdout: "product;original_price;price\n=1+1;1,25;1,35\n" }
    expect price_from(risen_wages, "=1+1 2025-01-15 --quantity 2 --quantity 3", contract).stdout
      .contains("Invoice: 3 × EUR 1.35 = EUR 4.05\n")
  })
}
