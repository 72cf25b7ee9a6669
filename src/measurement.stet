// The two numbers of a result, and how they're printed.

pub type Thousandths = Decimal(3)
pub type Reading = Thousandths where it >= 0, "can't be negative"

// Strength is in MPa, and stretch is in percent.
pub data Measurement { strength: Reading, stretch: Reading }

pub fn Measurement.columns(self) -> Text {
  "{@strength.text().without_trailing_zeros()}\t{@stretch.text().without_trailing_zeros()}"
}

pub fn Measurement.line(self, specimen: Str) -> Text { "{specimen}\t{@columns()}\n" }
