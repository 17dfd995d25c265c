// An amount as it's shown and typed in a field, with its commas.
import ./rules/units { Dollars }

pub data TypedDollars { amount: Dollars }

pub TypedDollars is Shown {
  fn text(self) -> Text { @amount.with_commas() }
}

pub TypedDollars is FromText {
  misfit = "must be whole dollars, from 0 to 99,999,999"

  fn read(text: Str) -> TypedDollars? {
    trimmed = text.trim()
    figures = trimmed.strip_prefix("$") else trimmed
    whole = (figures.strip_suffix(".00") else figures).trim()

    // A comma in the wrong place may be a slip or a decimal mark, so "12,50" isn't taken for 1,250.
    groups = whole.split(',').list()
    if groups[1..].any(group => group.size != 3) { return none }

    // ",500", "0,500" and "1234,567" may each have lost or gained a digit.
    begins_well = 1 <= groups[0].size <= 3 and not groups[0].starts_with("0")
    if groups.size > 1 and not begins_well { return none }
    TypedDollars { amount: try Dollars.of(try groups.join("").parse_digits(10)) }
  }
}

expect TypedDollars.read(each("12500", "12,500", " $12,500.00 "))?.amount == 12_500
expect TypedDollars.read(each("", "$", "12,50", "12.50", "-5", "1e3", "100,000,000")) is none

test "an amount reads back as it's shown" (typed: TypedDollars) {
  expect TypedDollars.read("{typed}") == typed
}

test "digits and commas are taken only if there's no comma, or it's how the amount is shown" {
  var texts: List<Text> = [""]
  for _ in 0..10 {
    texts = texts.flat_map(text => ["{text}0", "{text}7", "{text},"])
    for text in texts {
      amount = text.replace(",", "").to_int()
      is_well_formed = not text.has(',') or amount?.with_commas() == text
      expected = if is_well_formed and amount is some(it) { Dollars.of(it) } else { none }
      expect TypedDollars.read(text)?.amount == expected
      expect TypedDollars.read("$ {text}.00")?.amount == expected
    }
  }
}
