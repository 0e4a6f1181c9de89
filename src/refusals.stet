// The reasons why a delivery may get no price.
import time { Date, Year, YearMonth }

pub type Refusal =
  | unknown_product(id: Text)
  | before_contract(date: Date, base_month: YearMonth)
  | before_calendar
  | unknown_series(index: Text, base_year: Year)
  | missing_value(index: Text, base_year: Year, month: YearMonth)
  | missing_link_value(index: Text, base_year: Year, month: YearMonth)
  | too_large

pub Refusal is Shown {
  fn text(self) -> Text {
    match self {
      :unknown_product(id) => "the contract has no product {id}"
      :before_contract(date, base_month) =>
        "{date} is before the contract's base month, {base_month}"
      :before_calendar => "the months to average would begin before the year 0"
      :unknown_series(index, base_year) => "the tables have no series {index} ({base_year}=100)"
      :missing_value(index, base_year, month) =>
        "{index} ({base_year}=100) has no value for {month}"
      :missing_link_value(index, base_year, month) =>
        "{index} ({base_year}=100) has no value for {month}, which is needed to link two base years"
      :too_large => "a figure is too large to calculate with"
    }
  }
}
