// Starting another budget, and keeping one in a file. Undo brings back a budget that's replaced.
import browser
import icons { Icon }
import json
import unicode
import widgets/dialog
import widgets/menus { Menu, MenuItem }
import widgets/toasts
import ../document
import ../example { example_budget }
import ../rules/budget { Budget, Heading }
import ../rules/names { Name }
import ../sheets/spreadsheet { spreadsheet_text }

const replacement_warning =
  "This browser holds one budget at a time, so save this one to a file first if you need it."

// A disk allows a name 255 bytes, and the browser adds up to 35 of its own while it saves the file.
const max_stem_bytes = 215

var files_read = 0

pub view FileMenu(on.start) {
  <Menu>
    view label() { "File" <Icon name={icons.chevron_down}/> }
    <MenuItem on.click={on.start()}>"New budget"</MenuItem>
    <MenuItem on.click={Window.click_match("#open-file", 0)}>"Open a file…"</MenuItem>
    <MenuItem on.click={open_example()}>"Open the example"</MenuItem>
    <MenuItem on.click={download(json.encode(document.current), "json")}>"Save to a file"</MenuItem>
    <MenuItem on.click={download(spreadsheet_text(document.current), "csv")}>
      "Export a spreadsheet"
    </MenuItem>
  </Menu>

  // A new key replaces the field, so that the same file can be chosen again.
  <input
    type="file"
    id="open-file"
    class="sr-only"
    tabindex="-1"
    aria-label="Budget file"
    accept=".json"
    key={@files_read}
    on.change={for file in event.files { open_file(file) }}
  />
}

pub view UnreadableWarning() {
  var first_seen = document.saved_text()

  fn rescue() {
    // This click may have entered a figure, and so replaced what was saved.
    saved = if document.is_unreadable { document.saved_text() } else { @first_seen }
    text = saved else return
    Files.download(File([text], "Unreadable budget.json"))
  }

  shown = if document.is_example {
    "the example"
  } else {
    "an older budget, from an earlier version of this page"
  }

  <p class="alert warning" role="alert">
    <span>
      "The budget that this browser saved couldn't be read, so here is {shown}. "
      "Your next change will replace what was saved. "
      <button class="link" on.click={rescue()}>"Save it to a file"</button>
    </span>
  </p>
}

// Returns whether it was replaced. It only asks if there's work to lose.
fn replace_with(budget: Budget, question: Str) -> Bool {
  if not document.is_example
      and not await dialog.confirm(
        question,
        detail: replacement_warning,
        accept: "Replace this budget",
      ) {
    return false
  }

  document.open(budget)
  true
}

// The terms are kept, since a university's rates are the same from one proposal to the next.
pub fn start_new_budget() -> Bool {
  await replace_with(Budget(Heading {}, document.current.terms), "Start a new budget?")
}

action open_example() {
  skip if running

  _ = await replace_with(example_budget(), "Open the example?")
}

action open_file(file: File) {
  queue if running

  text = (await Files.read_text(file)) else ""
  @files_read += 1
  if json.try_decode<Budget>(text) is some(budget) {
    _ = await replace_with(budget, "Open {Files.name(file)}?")
  } else {
    toasts.show("That file isn't a valid budget, so nothing has changed.", kind: :error)
  }
}

fn download(contents: Text, extension: Str) {
  Files.download(File([contents], file_name(document.current.heading.title, extension)))
}

fn file_name(title: Str, extension: Str) -> Text {
  claim result.size <= max_stem_bytes + 1 + extension.size

  // With only dots or blanks before it, the browser would strip the extension's dot too.
  stem = unicode.trim(title).first_bytes(max_stem_bytes)
  if Name.read(stem) is none { "Budget.{extension}" } else { "{stem}.{extension}" }
}
