// The reasons why a delivery may get no price.
import time { Year, YearMonth }

pub type Refusal =
  | missing_value(index: Text, base_year: Year, month: YearMonth)
  | missing_link_value(index: Text, base_year: Year, month: YearMonth)
  | too_large

pub Refusal is Shown {
  fn text(self) -> Text {
    match self {
      :missing_value(index, base_year, month) =>
        "{index} ({base_year}=100) has no value for {month}"
      :missing_link_value(index, base_year, month) =>
        "{index} ({base_year}=100) has no value for {month}, which is needed to link two base years"
      :too_large => "a figure is too large to calculate with"
    }
  }
}
