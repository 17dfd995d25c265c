import test_tabs { becomes_true, css, open_tab }
import ./reading { go_to }

with test_tabs

test "a first visit opens the example" {
  tab = open_tab("/")
  expect tab.texts(css("h1")) == ["Forecasting Algal Blooms in the Great Lakes"]
  expect tab.is_visible("Prof. Amara Okafor · Freshwater Science Foundation · Jul 2027 – Jun 2030")
}

test "no tab is wider than a phone" {
  tab = open_tab("/")
  tab.resize(375, 700)
  for part in Tab.all {
    go_to(tab, part.label)
    expect not tab.overflows_horizontally(css("html"))
  }
}

test "on a phone, pressing a line's name brings its panel into view" {
  tab = open_tab("/")
  tab.resize(375, 700)
  tab.click("Sensor buoys")
  expect becomes_true(5s, () => 0.0 <= tab.bounding_box(css(".answer")).y < 650.0)
}
