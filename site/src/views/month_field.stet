// A month's field reports a change at each key, even to a year that's half typed. So once a key has
// been pressed there, it waits for Enter or for the field to be left.
import time
import ../field_kinds
import ./field { Field }

pub view MonthField(label: Str, current: time.YearMonth, on.enter: time.YearMonth) {
  var has_had_a_key = false

  <Field
    label={label}
    kind={field_kinds.first_month}
    current={current}
    entered_at={if @has_had_a_key { [:enter_key, :leaving] } else { [:change] }}
    type="month"
    placeholder="2027-07"
    on.keydown={@has_had_a_key = true}
    on.focusout={@has_had_a_key = false}
    on.enter={on.enter(value)}
  />
}
