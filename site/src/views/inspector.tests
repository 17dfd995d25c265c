import test_tabs { BrowserTab, css, open_tab, role }
import ../helpers/editing { enter }
import ../helpers/reading { rows, widths }

with test_tabs

test "a person's working goes from salary to total" {
  expect rows(open_tab("/"), ".working") == [
    "9-month salary $135,000 $139,050 $143,222",
    "Months used 1.5 of 3 1 of 3 2 of 3",
    "Pay $22,500 $15,450 $31,827",
    "Benefits, 30% $6,750 $4,635 $9,548",
    "Overhead base $29,250 $20,085 $41,375",
    "Overhead, 55% $16,088 $11,047 $22,756",
    "Total $45,338 $31,132 $64,131",
  ]
}

test "a partner's working and its bar show the threshold being crossed midyear" {
  tab = open_tab("/")
  tab.click("Lakeshore State University")
  expect rows(tab, ".working") == [
    "Cost $35,000 $45,000 $30,000",
    "Overhead base $35,000 $15,000 $0",
    "Overhead, 55% $19,250 $8,250 $0",
    "Total $54,250 $53,250 $30,000",
  ]
  expect widths(tab, ".threshold .bar") == ["31.82%", "40.91%", "27.27%"]
  expect tab.attribute(css(".covered"), "style") == "width: 45.45%;"
  expect tab.has_text(css(".threshold"), "runs out in year 2, after $15,000 of the year's $45,000.")
}

test "a threshold can be met at a year's end, or never" {
  tab = open_tab("/")
  enter(tab, "Lakeshore State University, dollars in year 1", "50000")
  expect tab.has_text(css(".threshold"), "None of that is left for year 2.")
  tab.click("Northern Water Institute")
  expect tab.has_text(css(".threshold"), "first $50,000. It has used $42,000 of that.")
}

// Presses Tab until the target has the focus, and then Enter.
fn press_by_keyboard(tab: BrowserTab, target: Str) {
  for _ in 0..100 {
    if tab.is_focused(target) { break }
    tab.press("tab")
  }

  expect tab.is_focused(target)
  tab.press("enter")
}

test "the keyboard can edit a line in the middle of the table" {
  tab = open_tab("/")
  press_by_keyboard(tab, "Sensor buoys")
  press_by_keyboard(tab, "Edit")
  expect tab.value("Name") == "Sensor buoys"
}

test "for any line, the keyboard gets from each of the panel's controls what the mouse does" {
  set_time_limit(120s)
  name = each("Amara Okafor", "Lab supplies", "Northern Water Institute")
  control = role(:button, each("Edit", "Remove this line", "Year 2", "Make this change"))
  (mouse, keyboard) = (open_tab("/"), open_tab("/", browser: "keyboard"))
  for target in [name, control] {
    mouse.click(target)
    press_by_keyboard(keyboard, target)
  }

  for part in [".worksheet", "aside", "dialog"] {
    expect keyboard.texts(css(part)) == mouse.texts(css(part))
  }
}

test "Escape goes from the panel back to its line" {
  tab = open_tab("/")
  tab.press_in("Sensor buoys", "enter")
  expect not tab.is_focused("Sensor buoys")
  tab.press("escape")
  expect tab.is_focused("Sensor buoys")
}

test "on a wide screen, a click on a line's name doesn't scroll it from under the pointer" {
  tab = open_tab("/")
  before = tab.bounding_box("Sensor buoys")
  tab.click("Sensor buoys")
  expect tab.bounding_box("Sensor buoys") == before
}
