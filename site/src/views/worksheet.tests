import test_tabs { css, open_tab, role }
import ../helpers/editing { enter }
import ../helpers/reading { entered, example_headline, headline }

with test_tabs

test "each line shows its overhead and its total" {
  tab = open_tab("/")
  expect tab.texts(css(".worksheet td:nth-child(5)"))
    == ["$49,891", "$109,553", "$66,095", "$0", "$11,000", "$0", "$8,250", "$27,500", "$23,100"]
  expect tab.texts(css(".worksheet td:nth-child(6)")) == [
    "$140,601", "$308,741", "$186,268", "$32,000", "$31,000", "$56,100", "$23,250", "$137,500",
    "$65,100",
  ]
}

test "a person can use all their available time, and no more" {
  tab = open_tab("/")
  enter(tab, "Amara Okafor, months in year 1", "3.01")
  expect tab.is_visible(
    "Amara Okafor: That's more than the 3 months available in year 1. Press Edit to change that."
  )
  expect tab.value("Amara Okafor, months in year 1") == "1.50"
  expect headline(tab) == example_headline

  enter(tab, "Amara Okafor, months in year 1", "3")
  expect headline(tab) == ["$714,421", "$311,476", "$1,025,897", "$25,897"]
  expect tab.is_visible("Over the cap by")
  expect tab.attribute(css(".past-cap"), "style") == "left: 97.48%;"
}

test "emptying a partner's first year passes its threshold on to the later ones" {
  tab = open_tab("/")
  enter(tab, "Lakeshore State University, dollars in year 1", "")
  expect headline(tab) == ["$650,171", "$295,389", "$945,560", "$54,440"]
}

test "each year's field stays with its line through a removal and a sort" {
  tab = open_tab("/")
  tab.click("Remove this line")
  tab.click("Remove")
  tab.click(role(:button, "Total"))
  expect tab.texts(css(".line-name button"))[..3]
    == ["Lab supplies", "Fieldwork and conferences", "Sensor buoys"]
  expect entered(tab, "Lab supplies", "dollars") == ["7,000", "5,000", "3,000"]

  enter(tab, "Lab supplies, dollars in year 2", "0")
  expect tab.texts(css(".worksheet td:nth-child(6)"))[..2] == ["$15,500", "$31,000"]
}
