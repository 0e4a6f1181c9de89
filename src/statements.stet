// Writes out an invoice's calculation, so that the city can repeat it from the published indexes.
import printf { replace_control_chars }
import time { Year }
import unicode { Align, format_table }
import ./amounts { Change, Percent }
import ./contracts { Product }
import ./formulas { Line, factor, weighted_total }
import ./fractions { Fraction }
import ./histories { History, Review }
import ./invoices { Invoice }
import ./limits { LimitedChange, Limits }
import ./linking { Link, Reading }
import ./movements { Average }
import ./obstacles { Obstacle }
import ./prices { PriceInForce }
import ./quotes { Quote }
import ./steps { Outcome, ReviewLimits }
import ./tables { Points }

const rounding_note = """
  Levels after ≈ are shown to 4 places, but are used unrounded. Factors are rounded
  to 6 places and prices to the cent, with a half going up. Prices are before VAT.
  """

const capped_note = """
  A price that's held by the cap is rounded back toward the price before, so that it keeps
  to the cap. It stops at that price or at the original, if no multiple comes first.
  """

pub fn statement(invoice: Invoice) -> Text {
  var sections: List<Text> = [heading(invoice)]
  if invoice.history is some(history) { sections += review_sections(invoice, history) }
  sections += date_sections("delivery date", invoice, invoice.as_delivered)
  if invoice.as_due is some(as_due) {
    sections += date_sections("due date", invoice, as_due)
    sections.push("The supplier was late, so the lower of the two prices applies.\n")
  }

  sections.push(
    "Invoice: {invoice.delivery.quantity} × EUR {invoice.unit_price} = EUR {invoice.total}\n"
  )
  sections.push("{rounding_note}\n")
  sections.join("\n")
}

fn heading(invoice: Invoice) -> Text {
  delivery = invoice.delivery
  delay = if not delivery.is_late() {
    ""
  } else if delivery.is_delay_excused {
    ", after an excused delay"
  } else {
    ", delayed by the supplier"
  }

  var rows: List<List<Text>> = [
    ["Contract", invoice.contract_name],
    ["Base month", "{invoice.base_month}"],
    ["Index lag", invoice.lag_months.with_noun("month", "months")],
    ["Product", delivery.product_id],
    ["Due", "{delivery.due}"],
    ["Delivered", "{delivery.delivered}{delay}"],
  ]
  if invoice.history is some(history) {
    interval = history.schedule.every_months.with_noun("month", "months")
    rows.push(["Reviews", "every {interval} from {history.schedule.first_month}"])
    rows.push([
      "Next review",
      history.next_month.map(month => "{month}") else "after the year 9999",
    ])
  }

  if invoice.round_to is some(increment) { rows.push(["Round to", "EUR {increment}"]) }
  format_table(rows, [])
}

fn review_sections(invoice: Invoice, history: History) -> List<Text> {
  if history.reviews.is_empty() { return [] }

  var sections = List<Text>()
  for review in history.reviews {
    sections.push("Formula price at the review of {review.month}\n")
    sections += quote_sections("Formula price", invoice, review.formula)
  }

  rounds_a_step =
    invoice.round_to is not none and history.reviews.any(review => review.step.outcome is :capped)
  sections.push(history_section(invoice.product, history, rounds_a_step))
  if invoice.product.review_limits is not none { sections.push("{review_note(invoice)}\n") }
  if rounds_a_step { sections.push("{capped_note}\n") }
  sections
}

fn review_note(invoice: Invoice) -> Text {
  precision = if invoice.round_to is none { "like a price" } else { "to the cent" }
  """
    A limit's amount is its percentage of the price before, rounded {precision}. The price
    stands if the formula price differs by no more than the threshold, and otherwise moves
    to it, but by at most the cap. It returns to the original price if that would leave it
    above the original while the formula price isn't, or below while the formula price isn't.
    """
}

fn history_section(product: Product, history: History, rounds_a_step: Bool) -> Text {
  limits = product.review_limits else ReviewLimits {}
  var headings: List<Text> = ["Review", "Before", "Formula"]
  if rounds_a_step { headings.push("At the cap") }
  headings += ["After", "Step"]
  if limits.threshold_percent is some(limit) { headings.push("Threshold {percent(limit)}") }
  if limits.max_rise is some(limit) { headings.push("Cap {percent(limit)} up") }
  if limits.max_fall is some(limit) { headings.push("Cap {percent(limit)} down") }

  rows = [headings] + history.reviews.map(review => history_row(review, rounds_a_step))
  alignments =
    headings.map(title => if title is "Review" | "Step" { Align.left } else { Align.right })
  "History of the price, in EUR\n\n" + indented(2, rows, alignments)
}

fn history_row(review: Review, rounds_a_step: Bool) -> List<Text> {
  step = review.step
  var row: List<Text> = ["{review.month}", "{step.before}", "{step.formula}"]
  if rounds_a_step {
    row.push(if step.outcome is :capped { "{step.to_the_cent}" } else { "" })
  }

  row += ["{step.after}", outcome_text(step.outcome)]
  for amount in [step.amounts.threshold, step.amounts.max_rise, step.amounts.max_fall] {
    if amount is some(cents) { row.push(with_places("{cents}", 2)) }
  }

  row
}

table outcome_text(outcome: Outcome) -> Str {
  :in_full          => "to the formula price"
  :within_threshold => "held by the threshold"
  :capped           => "held by the cap"
  :back_to_original => "back to the original"
}

fn date_sections(occasion: Str, invoice: Invoice, price: PriceInForce) -> List<Text> {
  title: List<Text> = ["Price on the {occasion}, {price.date}\n"]
  title + match price.basis {
    :formula(quote) => quote_sections("Unit price", invoice, quote)
    :original => [
      "  Unit price  EUR {price.unit_price}, the original price until the first review\n",
    ]
    :review(month) => ["  Unit price  EUR {price.unit_price}, after the review of {month}\n"]
  }
}

fn quote_sections(label: Str, invoice: Invoice, quote: Quote) -> List<Text> {
  var sections = quote.lines.map(index_section)
  sections.push(shares_section(invoice.product, quote.lines))
  sections.push(price_section(label, invoice, quote))
  sections
}

fn index_section(line: Line) -> Text {
  // The latest month has every link that the earlier ones have.
  latest = line.movement.current.readings.last() else panic("an average has at least one month")
  rows = latest.links.map(link_row)
    + average_rows("Base", line.movement.base)
    + average_rows("Current", line.movement.current)
    + change_rows("current / base", line.share.limits, line.change)
  "  Index {replace_control_chars(line.share.index)} {base(line.share.base_year)}\n"
    + indented(4, rows)
}

fn link_row(link: Link) -> List<Text> {
  period = match link.overlap {
    :month(month) => "{month}"
    :base_year => "sum of {link.new_base_year}"
  }

  [
    "Link {period}",
    "{points(link.old_points)} {base(link.old_base_year)} = {points(link.new_points)} {base(link.new_base_year)}",
  ]
}

fn average_rows(label: Str, average: Average) -> List<List<Text>> {
  var rows = List<List<Text>>()
  for reading in average.readings {
    rows.push(["{label} {reading.month}", linked_value(reading)])
  }

  if average.readings.size > 1 { rows.push(["{label} mean", roughly(average.level)]) }
  rows
}

fn linked_value(reading: Reading) -> Text {
  if reading.links.is_empty() { return points(reading.published) }
  factors =
    reading.links.reversed().map(link => "× {points(link.old_points)} / {points(link.new_points)}")
  "{points(reading.published)} {base(reading.base_year)} {factors.join(" ")} {roughly(reading.level)}"
}

fn change_rows(source: Str, limits: Limits, change: LimitedChange) -> List<List<Text>> {
  var rows: List<List<Text>> = [
    ["Change", "{signed(change.measured)} ({source} = {factor_text(change.measured)})"],
  ]
  if limits.threshold is some(threshold) {
    outcome = match threshold.counts {
      _ if change.after_threshold == 0 => "not exceeded"
      :whole => "exceeded, so the whole change counts"
      :excess => "exceeded, so the excess counts"
    }

    rows.push([
      "After threshold",
      "{signed(change.after_threshold)} ({percent(threshold.percent)} {outcome})",
    ])
  }

  var caps = List<Text>()
  if limits.max_rise is some(rise) { caps.push("{percent(rise)} up") }
  if limits.max_fall is some(fall) { caps.push("{percent(fall)} down") }
  if not caps.is_empty() {
    rows.push(["After cap", "{signed(change.counted)} (at most {caps.join(" or ")})"])
  }

  rows
}

fn shares_section(product: Product, lines: [Line]) -> Text {
  var rows: List<List<Text>> = [
    ["Share", "Percent", "Factor", "Weighted"],
    ["fixed", percent(product.fixed_percent), factor_text(0), percent(product.fixed_percent)],
  ]
  for line in lines {
    rows.push([
      line.share.index,
      percent(line.share.percent),
      factor_text(line.change.counted),
      weighted_text(line.weighted()),
    ])
  }

  rows.push(["Total", "100%", "", weighted_text(weighted_total(product, lines))])
  indented(2, rows, [:left, :right])
}

fn price_section(label: Str, invoice: Invoice, quote: Quote) -> Text {
  product = invoice.product
  var rows = change_rows("weighted total", product.limits, quote.change)
  formula = "EUR {product.price} × {factor_text(quote.change.counted)} = EUR {quote.to_the_cent}"
  if invoice.round_to is some(increment) {
    reason = quote.obstacle.map(obstacle_text) else "the nearest multiple of EUR {increment}"
    rows.push(["To the cent", formula])
    rows.push([label, "EUR {quote.unit_price}, {reason}"])
  } else {
    rows.push([label, formula])
  }

  indented(2, rows)
}

fn obstacle_text(obstacle: Obstacle) -> Text {
  match obstacle {
    :threshold => "not rounded, since the threshold isn't exceeded"
    :cap => "rounded toward the original price, to keep to the cap"
    :share_caps(total) => "rounded toward the original price, to keep to the weighted total of the shares' caps, {signed(total)}"
    :no_rise => "not rounded up past the original price, since the price to the cent isn't above it"
    :no_fall =>
      "not rounded down past the original price, since the price to the cent isn't below it"
    :zero => "rounded toward the original price, so that the product isn't free"
  }
}

fn indented(spaces: Size, rows: [List<Text>], alignments: [Align] = []) -> Text {
  format_table(rows, alignments).lines().map(line => "{" ".repeat(spaces)}{line}\n").join("")
}

fn base(year: Year) -> Text { "({year}=100)" }
fn points(value: Points) -> Text { value.text().without_trailing_zeros() }
fn percent(value: Percent) -> Text { "{value.text().without_trailing_zeros()}%" }

fn signed(change: Change) -> Text {
  if change > 0 { "+{change}%" } else { "{change}%" }
}

fn roughly(level: Fraction) -> Text { "≈ {with_places("{level.rounded()}", 4)}" }
fn factor_text(change: Change) -> Text { with_places("{factor(change)}", 6) }

fn weighted_text(weighted: i128) -> Text {
  "{with_places("{weighted}", 10).without_trailing_zeros()}%"
}

// Puts a decimal point into a number's digits. These figures may be too large for a Decimal.
fn with_places(digits: Str, places: Size) -> Text {
  padded = digits.pad_start(places + 1, '0')
  "{padded.first_bytes(padded.size - places)}.{padded.last_bytes(places)}"
}
