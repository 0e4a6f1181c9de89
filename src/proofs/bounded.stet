// What a formula price never does, with or without `round_to`. Nothing here runs.
part of quotes

pub proof fn a_price_moves_only_as_an_index_did(
  contract: Contract,
  tables: Tables,
  product: Product,
  date: Date,
) {
  claim if quote(contract, tables, product, date) returns formula {
    if (every line in formula.lines { line.movement.change <= 0 }) {
      formula.unit_price <= product.price
    }
  }

  claim if quote(contract, tables, product, date) returns formula {
    if (every line in formula.lines { line.movement.change >= 0 }) {
      formula.unit_price >= product.price
    }
  }
}

pub proof fn a_price_stands_within_its_threshold(
  contract: Contract,
  tables: Tables,
  product: Product,
  date: Date,
) {
  claim if quote(contract, tables, product, date) returns formula {
    if product.limits.threshold is some(threshold) {
      formula.change.measured.abs() > threshold.percent or formula.unit_price == product.price
    }
  }
}

// It ends up above the original only if it's above it to the cent, and likewise below.
pub proof fn rounding_keeps_a_price_on_its_side(
  contract: Contract,
  tables: Tables,
  product: Product,
  date: Date,
) {
  claim if quote(contract, tables, product, date) returns formula {
    (formula.unit_price <= product.price or formula.to_the_cent > product.price)
      and (formula.unit_price >= product.price or formula.to_the_cent < product.price)
  }
}

pub proof fn rounding_makes_no_product_free(
  contract: Contract,
  tables: Tables,
  product: Product,
  date: Date,
) {
  claim if quote(contract, tables, product, date) returns formula {
    if formula.to_the_cent > 0 { formula.unit_price > 0 }
  }
}
