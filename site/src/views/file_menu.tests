// The File menu, the files that it saves and opens, and the warning about an unreadable save.
import test_tabs { BrowserTab, css, open_tab }
import unicode
import ../helpers/editing { enter, go_to, open_under_every_limit }
import ../helpers/reading { example_headline, headline, request, rows }
import ../helpers/saving { exported, open_text, pick, store_text }
import ../old_saves/samples { saved_by_first_version }

with test_tabs

const refused = "That file isn't a valid budget, so nothing has changed."

fn open_edited() -> BrowserTab {
  tab = open_tab("/")
  enter(tab, "Sensor buoys, dollars in year 2", "440")
  tab
}

test "a new budget opens at its terms, and every tab copes with having no lines" {
  tab = open_tab("/")
  tab.click("Start your own")
  expect tab.value("Title") == "" and not tab.is_visible("Start your own")
  expect headline(tab) == ["$0", "$0", "$0", "$1,000,000"]
  go_to(tab, "Lines")
  expect tab.is_visible("Nothing is budgeted yet. Add a person, an expense or a partner.")
  go_to(tab, "Totals")
  expect rows(tab, ".categories").last() == "Total request $0 $0 $0 $0"
  go_to(tab, "Yearly budgets")
  expect rows(tab, "#year-3") == ["Year 3 total $0 $0 $0 $0 $0 $0"]
}

test "work is only replaced after asking, and Undo brings it back" {
  (tab, item) = (open_edited(), each("New budget", "Open the example"))
  pick(tab, item)
  tab.click("Cancel")
  expect request(tab) == "$981,000"

  pick(tab, item)
  tab.click("Replace this budget")
  expect request(tab) == if item == "New budget" { "$0" } else { "$980,560" }
  tab.click("Undo")
  expect request(tab) == "$981,000"
}

test "a saved file opens on someone else's computer" {
  officer = open_edited()
  pick(officer, "Save to a file")
  file = officer.downloads()[0]
  expect file.name == "Forecasting Algal Blooms in the Great Lakes.json"

  professor = open_tab("/", browser: "professor")
  professor.add_file(file.name, "application/json", file.body)
  professor.type("Budget file", file.name)
  expect request(professor) == "$981,000"
}

test "a file that overbooks someone is refused" {
  tab = open_tab("/")
  pick(tab, "Save to a file")
  overbooked = tab.downloads()[0].text().replace(`"months":1.50`, `"months":3.50`)
  tab.add_file("bad.json", "application/json", overbooked.bytes)
  tab.type("Budget file", "bad.json")
  expect tab.is_visible(refused)
  expect headline(tab) == example_headline
}

test "a file that lacks a term is refused" {
  (saved, term, replacement) = each(
    (json.encode(example_budget()), `"overhead_rate":55.00,`, `"overhead_rat":40,`),
    (json.encode(example_budget()), `"overhead_rate":55.00,`, ""),
    (json.encode(example_budget()), `"faculty":30.00,`, ""),
    (saved_by_first_version(["Harbor"]), `"cap":500000,`, ""),
  )
  tab = open_edited()
  open_text(tab, saved.replace(term, replacement))
  expect tab.is_visible(refused)
  expect request(tab) == "$981,000"
}

test "a new file is refused without a term that's off, or without a rate of 0%" {
  tab = open_tab("/")
  pick(tab, "Save to a file")
  missing = each(
    `"yearly":"off",`,
    `"salary_limit":"off",`,
    `,"leave_out_own_overhead":false`,
    `,"own_rate":0.00`,
  )
  open_text(tab, tab.downloads()[0].text().replace(missing, ""))
  expect tab.is_visible(refused)
}

test "a budget under every limit outlasts a reload and a file, which needs its salary limit" {
  tab = open_under_every_limit()
  shown = tab.texts(css(".standing, .worksheet, aside"))
  tab.reload()
  expect tab.texts(css(".standing, .worksheet, aside")) == shown

  pick(tab, "Save to a file")
  (saved, other) = (tab.downloads()[0].text(), open_tab("/", browser: "other"))
  open_text(other, saved.replace(`"salary_limit":{"dollars":184000},`, ""))
  expect other.is_visible(refused) and other.is_visible("Start your own")
  open_text(other, saved)
  expect other.texts(css(".standing, .worksheet, aside")) == shown
}

test "a file needs no title, investigator or sponsor" {
  (saved, tab) = (json.encode(example_budget()), open_tab("/"))
  title = `"title":"Forecasting Algal Blooms in the Great Lakes",`
  others = `"investigator":"Prof. Amara Okafor","sponsor":"Freshwater Science Foundation"`
  open_text(tab, saved.replace(each(title, title + others), "").replace("55.00", "40"))
  expect tab.texts(css("h1")) == ["Untitled project"] and request(tab) == "$900,000"
}

test "the spreadsheet has the totals and each year's lines, as bare numbers" {
  lines = exported(open_tab("/"))
  expect lines[10] == "Total request,,289584,332841,358135,980560"
  expect lines[12] == "Year 1,Note,Pay,Benefits,Direct cost,Overhead base,Overhead,Total"
  expect lines.has("Lakeshore State University,Partner,,,45000,15000,8250,53250")
  expect lines.last() == "Year 3 total,,135795,28389,248584,199184,109551,358135"
}

test "the page says so if what the browser saved can't be read" {
  tab = open_edited()
  store_text(tab, :unsent, "damaged")
  tab.reload()
  expect tab.has_text(css(".alert"), "couldn't be read")
}

test "a saved budget that can't be read can still be rescued" {
  (good, bad) = each(
    (`"stet_version":`, `"stet_version":9`),
    ("1.50", "3.50"),
    ("]", ""),
    (`"overhead_rate":55.00,`, ""),
  )
  saved = json.encode(example_budget()).replace(good, bad)
  tab = open_tab("/")
  store_text(tab, each(:unsent, :local), saved)
  tab.reload()
  tab.click("Save it to a file")
  expect tab.downloads()[0].text() == saved

  enter(tab, "Sensor buoys, dollars in year 2", "440")
  expect not tab.is_visible("Save it to a file")
}

test "an old budget that stands in for an unreadable one isn't called the example" {
  tab = open_tab("/")
  store_text(tab, :local, saved_by_first_version(["Harbor"]))
  store_text(tab, :unsent, json.encode(example_budget()).replace(`"year_count":3,`, ""))
  tab.reload()
  expect tab.texts(css("h1")) == ["Old"] and tab.has_text(css(".alert"), "couldn't be read")
  expect not tab.has_text(css(".alert"), "the example")
}

test "whatever each storage area has, the warning says which budget is shown" {
  tab = open_tab("/")
  choices = [none, some(saved_by_first_version(["Harbor"])), some("damaged")]
  if choices[each(0..3)] is some(text) { store_text(tab, :local, text) }
  if choices[each(0..3)] is some(text) { store_text(tab, :unsent, text) }

  tab.reload()
  shown = if tab.is_visible("Start your own") { "the example" } else { "an older budget" }
  expect tab.texts(css(".alert")).all(warning => warning.contains("so here is {shown}"))
}

const ukrainian_title =
  "Прогнозування шкідливого цвітіння водоростей у водосховищах Дніпра за даними автономних буїв "
    + "та супутникових спостережень в умовах зміни клімату"

// A test's downloads never reach a disk, which allows a name 255 bytes. While the browser saves a
// file it adds ".crdownload", and if the name is taken, at worst the time.
fn fits_a_disk(name: Str) -> Bool { "{name} - 2027-01-08T171310.123.crdownload".size <= 255 }

test "a long title gives files whose names fit a disk, and the budget's has it whole" {
  (tab, title) = (open_tab("/"), each(ukrainian_title, "a".repeat(300)))
  go_to(tab, "Terms")
  enter(tab, "Title", title)
  pick(tab, "Save to a file")
  pick(tab, "Export a spreadsheet")
  (saved, sheet) = (tab.downloads()[0], tab.downloads()[1])
  expect fits_a_disk(saved.name) and saved.name.ends_with(".json")
  expect fits_a_disk(sheet.name) and sheet.name.ends_with(".csv")

  other = open_tab("/", browser: "other")
  open_text(other, saved.text())
  expect other.texts(css("h1")) == [title]
}

const title_parts: List<Text> = [
  "a",
  "Kelp 2",
  "ї",
  "藻",
  "🌊",
  "e\u{301}",
  " ",
  ".",
  "/",
  "\u{200b}",
  "\u{202e}",
]

test "any title gives a name that fits a disk and keeps its extension" (runs: List<(u8, u8)>) {
  title = runs.map(((part, count)) => title_parts[part % title_parts.size].repeat(count)).join("")
  extension = each("json", "csv")
  name = file_name(title, extension)
  stem = name.strip_suffix(".{extension}") else panic("the extension is missing")
  expect fits_a_disk(name) and (stem == "Budget" or unicode.trim(title).starts_with(stem))

  // The browser strips dots and marks that don't show from the start, even the extension's own dot.
  expect stem.chars.any(char => unicode.is_letter(char) or char == '🌊')
}

test "a title of up to 200 letters is the whole name" {
  title = each("Tides", "Aim 1.1: Kelp", "Прогнозування цвітіння", "a".repeat(200))
  expect file_name(" {title} ", "json") == "{title}.json"
}
