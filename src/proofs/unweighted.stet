// An index with a share of 0% never changes a price. Nothing here runs.
part of prices

// Whether the two tables have the same series for each share that's above 0%.
spec fn agree_where_weighted(tables: Tables, others: Tables, product: Product) -> Bool {
  every share in product.shares {
    share.percent == 0
      or identical(
        tables.chain(share.index, share.base_year),
        others.chain(share.index, share.base_year),
      )
  }
}

pub proof fn an_unweighted_index_changes_no_price(
  contract: Contract,
  tables: Tables,
  others: Tables,
  product: Product,
  date: Date,
) {
  require agree_where_weighted(tables, others, product)

  claim if price_in_force(contract, tables, product, date) returns price {
    if price_in_force(contract, others, product, date) returns other {
      other.unit_price == price.unit_price
    }
  }

  if history_until(contract, tables, product, date) returns some(past) {
    if history_until(contract, others, product, date) returns some(other) {
      prove every number, review in past.reviews {
        other.reviews[number].formula.unit_price == review.formula.unit_price
      } by {
        it_changes_no_formula_price(contract, tables, others, product, past.schedule.day(number))
      }

      steps_agree(contract, contract, tables, others, product, past, other, past.reviews.size)
    }
  }

  it_changes_no_formula_price(contract, tables, others, product, date)
}

proof fn it_changes_no_formula_price(
  contract: Contract,
  tables: Tables,
  others: Tables,
  product: Product,
  date: Date,
) {
  require agree_where_weighted(tables, others, product)

  claim if quote(contract, tables, product, date) returns formula {
    if quote(contract, others, product, date) returns other {
      other.unit_price == formula.unit_price
    }
  }

  if quote(contract, tables, product, date) returns formula {
    if quote(contract, others, product, date) returns other {
      prove every at, line in formula.lines {
        line.share == other.lines[at].share and (line.share.percent == 0 or line == other.lines[at])
      }

      prove formula.lines.map(line => line.share.percent.units * line.change.counted.units)
        == other.lines.map(line => line.share.percent.units * line.change.counted.units)
    }
  }
}
