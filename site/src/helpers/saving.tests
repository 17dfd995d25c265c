// How the page tests reach its files, and what the browser has saved.
import json
import test_tabs { BrowserTab, TabStorageArea }
import ../rules/budget { Budget }

// This isn't taken from the page, which would lose everyone's budget if it changed its key.
const storage_key = "grant-budget"

// Saves a budget as another tab would. A tab that's frozen doesn't hear of that.
pub fn store_budget(tab: BrowserTab, budget: Budget, is_heard: Bool = true) {
  tab.store(:unsent, storage_key, json.encode(budget), is_heard: is_heard)
}

// The page saves in the area `:unsent`, and its earlier versions saved in `:local`.
pub fn store_text(tab: BrowserTab, area: TabStorageArea, text: Str) {
  tab.store(area, storage_key, text)
}

pub fn stored_text(tab: BrowserTab) -> Text? { tab.stored(:unsent, storage_key) }

pub fn has_stored(tab: BrowserTab, budget: Budget) -> Bool {
  stored_text(tab) == json.encode(budget)
}

// Picks an item from the File menu.
pub fn pick(tab: BrowserTab, item: Str) {
  tab.click("File")
  tab.click(item)
}

// Opens a file that has this text.
pub fn open_text(tab: BrowserTab, text: Str) {
  tab.add_file("edited.json", "application/json", text.bytes)
  tab.type("Budget file", "edited.json")
}

// Exports the spreadsheet, and returns its rows.
pub fn exported(tab: BrowserTab) -> List<Text> {
  pick(tab, "Export a spreadsheet")
  tab.downloads()[0].text().replace("\"", "").lines().map(line => Text(line.trim()))
}
