// How the page tests reach its files, and what the browser has saved.
import json
import test_tabs { BrowserTab, TabStorageArea }
import ../example { example_budget }
import ../rules/budget { Budget }
import ../rules/lines { Line }
import ../rules/names { Name }
import ../rules/samples { budget_of }

// This isn't taken from the page, which would lose everyone's budget if it changed its key.
const storage_key = "grant-budget"

// Saves a budget as another tab would. A tab that's frozen doesn't hear of that.
pub fn store_budget(tab: BrowserTab, budget: Budget, is_heard: Bool = true) {
  tab.store(:unsent, storage_key, json.encode(budget), is_heard: is_heard)
}

// The page saves in the area `:unsent`, and its earlier versions saved in `:local`.
pub fn store_text(tab: BrowserTab, area: TabStorageArea, text: Str) {
  tab.store(area, storage_key, text)
}

pub fn stored_text(tab: BrowserTab) -> Text? { tab.stored(:unsent, storage_key) }

pub fn has_stored(tab: BrowserTab, budget: Budget) -> Bool {
  stored_text(tab) == json.encode(budget)
}

// Its lines have the example's ids, kinds and figures, but they're for other people and things.
pub fn another_proposal() -> Budget {
  example = example_budget()
  budget_of(example.terms, example.lines.map(line => Line {
    ..line,
    name: Name("Other {line.id}"),
  }))
}

// Picks an item from the File menu.
pub fn pick(tab: BrowserTab, item: Str) {
  tab.click("File")
  tab.click(item)
}

// Opens a file that has this text.
pub fn open_text(tab: BrowserTab, text: Str) {
  tab.add_file("edited.json", "application/json", text.bytes)
  tab.type("Budget file", "edited.json")
}

// Exports the spreadsheet, and returns its rows.
pub fn exported(tab: BrowserTab) -> List<Text> {
  pick(tab, "Export a spreadsheet")
  tab.downloads()[0].text().replace("\"", "").lines().map(line => Text(line.trim()))
}
