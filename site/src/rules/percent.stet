// Percentages are exact to two places, so that 50% and 50.01% are never confused by rounding.
pub type Percent = Decimal(2)

// What one holder can have of a company, or one deal can move.
pub type Share = Percent where 0 < it <= 100, "must be more than 0 and at most 100"

// Writes the number without its trailing zeros.
pub fn digits(amount: Percent) -> Text {
  text = "{amount}"
  text.strip_suffix(".00") else text.strip_suffix("0") else text
}

pub fn show(amount: Percent) -> Text { "{digits(amount)}%" }

pub fn read(typed: Str) -> Percent? {
  number = typed.trim().strip_suffix("%") else typed
  Percent.read(number.trim().replace(",", "."))
}

pub fn read_share(typed: Str) -> Share? { Share.of(try read(typed)) }

expect show(100) == "100%"
expect show(12.5) == "12.5%"
expect show(50.01) == "50.01%"
expect show(0) == "0%"
expect read_share(each("12.5", " 12,50 % ")) == 12.5
expect read_share(each("", "0", "-5", "100.01", "50.001", "half")) is none
