// Two histories that have the same formula prices take the same steps. Nothing here runs.
part of prices

// The two may come from different tables, and the other may be rounded to the cent.
proof fn steps_agree(
  contract: Contract,
  other_contract: Contract,
  tables: Tables,
  other_tables: Tables,
  product: Product,
  past: History,
  other: History,
  count: Int,
) {
  require other_contract.round_to == contract.round_to
    or (contract.round_to is none and other_contract.round_to == 0.01)
  require are_reviews(past.reviews, past.schedule, contract, tables, product)
  require are_reviews(other.reviews, other.schedule, other_contract, other_tables, product)
  require 0 <= count <= past.reviews.size, count <= other.reviews.size
  require every number in 0..count {
    other.reviews[number].formula.unit_price == past.reviews[number].formula.unit_price
  }

  decreases count
  claim if count > 0 {
    other.reviews[count - 1].step.after == past.reviews[count - 1].step.after
  }

  if count > 0 {
    steps_agree(contract, other_contract, tables, other_tables, product, past, other, count - 1)
  }
}
