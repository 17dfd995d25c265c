// The kinds of field that are typed straight into the budget, and how each is read and shown.
import decimal
import time
import unicode
import ./rules/units { Dollars, Hundredths, Limit, Months, Percent }
import ./typed_dollars { TypedDollars }

pub data FieldKind<T> {
  // What the field takes, as in "Enter …".
  wanted: Text,
  keyboard: Literal? = none,
  // This is given the text, and the decimal mark of the reader's language.
  read: fn(Str, Str) -> T?,
  show: fn(T) -> Text,
  // What an empty field stands for, in place of what `read` makes of it.
  if_blank: T? = none,
  // The unit that goes beside a field in the terms.
  prefix: Text = "",
  suffix: Text = "",
}

pub const any_text = FieldKind<Text> { wanted: "any text", read: read_any_text, show: show_plainly }

pub const dollars = FieldKind<Dollars> {
  wanted: "whole dollars from 0 to 99,999,999",
  keyboard: "numeric",
  read: read_dollars,
  show: show_dollars,
  prefix: "$",
}

pub const dollars_or_zero = FieldKind<Dollars> { ..dollars, if_blank: 0 }

pub const limit = FieldKind<Limit> {
  wanted: dollars.wanted,
  keyboard: "numeric",
  read: read_limit,
  show: show_limit,
  if_blank: :off,
  prefix: "$",
}

pub const months_or_zero = FieldKind<Months> {
  wanted: "months from 0 to 12, with at most two decimals",
  keyboard: "decimal",
  read: read_months,
  show: show_plainly,
  if_blank: 0,
}

pub const rate = FieldKind<Percent> {
  wanted: "a percentage from 0 to 100, with at most two decimals",
  keyboard: "decimal",
  read: read_rate,
  show: show_plainly,
  suffix: "%",
}

// Only what's typed has this limit, so that a budget that was saved with another year still opens.
pub const first_month = FieldKind<time.YearMonth> {
  wanted: "a month in the years 2000 to 2099",
  keyboard: "text",
  read: read_first_month,
  show: show_plainly,
}

fn show_plainly<T: Shown>(value: T) -> Text { "{value}" }

fn show_dollars(amount: Dollars) -> Text { amount.with_commas() }

fn show_limit(entered: Limit) -> Text {
  if entered is :dollars(amount) { amount.with_commas() } else { "" }
}

fn read_any_text(text: Str, _: Str) -> Text? { Text(text) }

fn read_dollars(text: Str, _: Str) -> Dollars? { TypedDollars.read(text)?.amount }

fn read_limit(text: Str, decimal_mark: Str) -> Limit? {
  Limit.dollars(try read_dollars(text, decimal_mark))
}

fn read_months(text: Str, decimal_mark: Str) -> Months? {
  Months.of(try read_hundredths(text, decimal_mark))
}

fn read_rate(text: Str, decimal_mark: Str) -> Percent? {
  trimmed = unicode.trim(text)
  Percent.of(try read_hundredths(trimmed.strip_suffix("%") else trimmed, decimal_mark))
}

fn read_first_month(text: Str, _: Str) -> time.YearMonth? {
  claim if result is some(month) { 2000 <= month.year <= 2099 }

  month = try time.YearMonth.parse(unicode.trim(text))
  if 2000 <= month.year <= 2099 { month } else { none }
}

// As in Stet's own fields, the digits and the point may be those of any script.
fn read_hundredths(text: Str, decimal_mark: Str) -> Hundredths? {
  var plain = ""
  for char in unicode.trim(text).replace(decimal_mark, ".").chars {
    if unicode.digit_value(char) is some(digit) {
      plain.add("{digit}")
    } else {
      plain.push_char(if char is '．' | '٫' { '.' } else { char })
    }
  }

  Hundredths.units(try decimal.read_entered(plain, 2))
}

expect read_rate(each("54.5", "54.5%", " 54.50 % "), ".") == 54.5
expect read_rate(each("%", "54.5%%", "%54.5", "54,5", "100.01", "-1", "1.500"), ".") is none
expect read_rate(each("", " "), ".") is none and read_dollars(each("", " "), ".") is none
expect read_months(each("12.01", "0.125", "1%", "1 0"), ".") is none

test "months and rates read back as they're shown" (count: Months, percent: Percent) {
  mark = each(".", ",")
  expect read_months("{count}", mark) == count and read_rate("{percent}%", mark) == percent
}
