import test_tabs { css, open_tab }

with test_tabs

test "a first visit opens the example" {
  tab = open_tab("/")
  expect tab.texts(css("h1")) == ["Forecasting Algal Blooms in the Great Lakes"]
  expect tab.is_visible("Prof. Amara Okafor · Freshwater Science Foundation · Jul 2027 – Jun 2030")
}
