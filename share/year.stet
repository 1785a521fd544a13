// Years as archaeologists write them, such as AD 120 and 55 BC.

// `number` is negative for a year BC, so an earlier year always has a smaller one. There's no
// year 0.
pub data Year { number: Int } where number != 0 and -10_000_000 < number < 10_000_000

pub Year is Shown {
  fn text(self) -> Text {
    if @number < 0 { "{-@number} BC" } else { "AD {@number}" }
  }
}

pub Year is FromText {
  misfit = "isn't a year such as AD 120 or 55 BC"

  // The era may come before or after the digits, and a year that has none is AD.
  fn read(text: Str) -> Year? {
    (digits, sign) = split_era(text.trim().upper_ascii())
    count = try digits.trim().parse_digits(10)
    if not (0 < count < 10_000_000) { return none }
    Year { number: sign * count }
  }
}

// BCE comes first, since it ends with CE.
const eras: List<(Text, Int)> = [("BCE", -1), ("BC", -1), ("AD", 1), ("CE", 1)]

fn split_era(written: Str) -> (Text, Int) {
  for (era, sign) in eras {
    if (written.strip_prefix(era) else written.strip_suffix(era)) is some(digits) {
      return (digits, sign)
    }
  }

  (written, 1)
}
