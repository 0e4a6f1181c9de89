// These tests run the real main on a simulated machine.
import server/scenarios { CommandResult, run_command, write_file }

const demo_contract: Str = embed "../demo/contract.json"
const demo_indexes: Str = embed "../demo/indexes.csv"
const demo_statement: Str = embed "../demo/late-delivery.txt"

fn with_demo(scene: fn()) {
  scenarios.run(
    main,
    autostart: false,
    files: [("c.json", demo_contract), ("i.csv", demo_indexes)],
    scene,
  )
}

fn price(arguments: Str) -> CommandResult { run_command("c.json i.csv {arguments}") }

fn stopped(exit_code: u8, message: Str) -> CommandResult {
  CommandResult { exit_code, stderr: "indexed-price: {message}\n" }
}

test "a delivery that's late, excused or on time" with scenarios {
  with_demo(() => {
    late = "signal-head 2026-04-14 --due 2026-02-27 --quantity 24"
    expect price(late) == CommandResult { stdout: demo_statement }
    expect price("{late} --excused").stdout.contains("Invoice: 24 × EUR 1342.10 = EUR 32210.40\n")

    // 35% × 8.7364% + 50% × -2.0239% is 2.0458%, of which all but 1% counts.
    expect price("controller 2026-04-14").stdout
      .contains("Invoice: 1 × EUR 8487.85 = EUR 8487.85\n")
  })
}

test "a delivery that can't be priced exits with 1" with scenarios {
  with_demo(() => {
    expect price("pole 2026-04-14") == stopped(1, "the contract has no product pole")
    expect price("controller 2026-05-01") == stopped(1, "wages (2025=100) has no value for 2026-03")
    expect price("controller 2024-02-29")
      == stopped(1, "2024-02-29 is before the contract's base month, 2024-03")

    expect price("controller 2026-04-14 --quantity {Int.max_value()}")
      == stopped(1, "a figure is too large to calculate with")

    write_file("i.csv", demo_indexes.replace("wages,2016", "wages,2015"))
    expect price("controller 2026-04-14")
      == stopped(1, "the tables have no series wages (2016=100)")

    write_file("i.csv", demo_indexes.replace("metals,2020,2025-07,138.3\n", ""))
    expect price("signal-head 2026-04-14") == stopped(
      1,
      "metals (2020=100) has no value for 2025-07, which is needed to link two base years",
    )
  })
}

test "a bad file exits with 2, and says what's wrong" with scenarios {
  with_demo(() => {
    expect run_command("x.json i.csv controller 2026-04-14")
      == stopped(2, `contract: "x.json": no such file or folder`)

    write_file("i.csv", demo_indexes + "wages,2016,2024-03,128.5\n")
    expect price("controller 2026-04-14")
      == stopped(2, "index tables: wages (2016=100) has two different values for 2024-03")

    write_file("c.json", demo_contract.replace(`"percent": 35`, `"percent": 34.99`))
    expect price("controller 2026-04-14") == stopped(
      2,
      `contract: "products[1]": must have a fixed share and indexed shares that total exactly 100%`,
    )
  })
}

test "a bad command line exits with 2" with scenarios {
  with_demo(() => {
    for arguments in ["controller", "controller 2026-02-30", "controller 2026-04-14 --quantity 0"] {
      outcome = price(arguments)
      expect outcome.exit_code == 2 and outcome.stdout == ""
    }
  })
}

const wage_contract: Str = """
  \{"name": "Signals", "base_month": "2024-01", "lag_months": 0, "products": [
    \{"id": "head", "price": 1000.00, "fixed_percent": 0, "shares": [
      \{"percent": 100, "index": "wages", "base_year": 2020}
    ]}
  ]}
  """

// Prices 24 units that are delivered on time in June 2024.
fn price_in_june(tables: Str) -> CommandResult {
  write_file("c.json", wage_contract)
  write_file("i.csv", tables)
  price("head 2024-06-10 --quantity 24")
}

fn stopped_by_extra(column: Str) -> CommandResult {
  stopped(
    2,
    "index tables: extra column {column}: tables separated by commas have only index, base_year, "
      + "month and value, so remove that column, or use semicolons with decimal commas",
  )
}

test "a decimal comma between commas gets no price" with scenarios {
  with_demo(() => {
    expect price_in_june("""
      index,base_year,month,value,note
      wages,2020,2024-01,100,final
      wages,2020,2024-06,103,9
      """)
      == stopped_by_extra(`"note"`)

    expect price_in_june("""
      index,base_year,month,note,value
      wages,2020,2024-01,final,100
      wages,2020,2024-06,103,9
      """)
      == stopped_by_extra(`"note"`)

    expect price_in_june("""
      index,base_year,month,value,
      wages,2020,2024-01,100,
      wages,2020,2024-06,103,9
      """)
      == stopped_by_extra("5")

    expect price_in_june("""
      index,base_year,month,value
      wages,2020,2024-01,100
      wages,2020,2024-06,103,9
      """)
      == stopped(
        2,
        "index tables: a row has a different number of cells than the header, on line 3",
      )
  })
}

test "an extra column between commas is refused though no row is mistyped" with scenarios {
  with_demo(() => {
    expect price_in_june("""
      source,index,base_year,month,value,note
      office,wages,2020,2024-01,100,final
      office,wages,2020,2024-06,103.9,final
      """)
      == stopped_by_extra(`"source"`)
  })
}

test "columns may be in any order, and extra between semicolons" with scenarios {
  with_demo(() => {
    reordered = price_in_june("""
      month,value,base_year,index
      2024-01,100,2020,wages
      2024-06,103.9,2020,wages
      """)
    expect reordered.stdout.contains("Invoice: 24 × EUR 1039.00 = EUR 24936.00\n")

    expect price_in_june("""
      index;base_year;month;value;note
      wages;2020;2024-01;100;final
      wages;2020;2024-06;103,9;2
      """)
      == reordered
  })
}
