// The budget that's open, which is saved in the browser at each change.
import storage
import extra/undo { History }
import ./example { example_budget }
import ./rules/budget { Budget, Heading, Refusal }
import ./rules/growth
import ./rules/lines { Item, Line }
import ./rules/moving { Direction, Dropped, move_line }
import ./rules/names { Name }
import ./rules/steps { Span }
import ./rules/terms { Terms }
import ./rules/units { Dollars, Limit, Months, Year }

const slot_key = "grant-budget"

var history = History<Budget>.new()

// Earlier versions of the page saved here. It's only read, and stands in until the first change.
live earlier = storage.slot(slot_key, example_budget())

// This area outlasts a crash. After another tab has saved, an undo here would erase its work.
live store =
  storage.slot(slot_key, @earlier.value, area: :unsent, on.outside_change: @history.clear())

pub live current = @store.value
pub live is_example = @current == example_budget()
pub live is_unreadable = @store.is_unreadable or (@store.found is none and @earlier.is_unreadable)
pub live is_unsaved = @store.has_failed
pub live can_undo = @history.can_undo()
pub live can_redo = @history.can_redo()

// What the browser has saved, even if it can't be read as a budget.
pub fn saved_text() -> Text? {
  Storage.get(:unsent, slot_key) else Storage.get(:local, slot_key)
}

// Every edit comes through here. One that fails changes nothing.
fn change<R: Owned, E>(make_change: pure fn(edit Budget) -> R fails E) -> R fails E {
  (before, outcome) = @store.change(budget => {
    unchanged = copy budget
    (unchanged, make_change(edit budget))
  })

  if before != @store.value { @history.record(before) }
  outcome
}

// A tab that was frozen may have missed another's save. Hearing of it now clears the history.
fn newest() -> Budget {
  @store.read_again()
  @store.value
}

pub fn undo() {
  var budget = newest()
  if @history.undo(edit budget) { @store.set(budget) }
}

pub fn redo() {
  var budget = newest()
  if @history.redo(edit budget) { @store.set(budget) }
}

// An edit takes the line that the person saw, and not a bare id, so it can't land on another.
pub fn set_months(seen: Line, year: Year, months: Months) {
  change(budget => budget.set_months(budget.id_of(seen), year, months))
}

pub fn set_amount(seen: Line, year: Year, amount: Dollars) {
  change(budget => budget.set_amount(budget.id_of(seen), year, amount))
}

// `proposed` is the line as the advice showed it. No other change is made in its place.
pub fn fit_to_cap(proposed: Line, span: Span) {
  change(budget => {
    growth.fit_to_cap(edit budget, proposed.id, span)
    if not budget.lines.has(proposed) { fail Refusal.advice_is_stale }
  })
}

// What's dropped is read from the saved budget, since `seen` may have older figures.
pub fn move(seen: Line, direction: Direction) -> Dropped? {
  change(budget => move_line(edit budget, budget.id_of(seen), direction))
}

pub fn add(name: Name, item: Item) -> Int { change(budget => budget.add(name, item)) }

// `seen` is the line as it was when its form opened, so that a save can't undo another tab's work.
pub fn revise(seen: Line, name: Name, item: Item) {
  change(budget => {
    if not budget.lines.has(seen) { fail Refusal.line_is_gone }
    budget.replace(Line { id: seen.id, name, item })
  })
}

pub fn remove(seen: Line) { change(budget => budget.remove(budget.id_of(seen))) }

pub fn change_heading(make_change: pure fn(edit Heading)) {
  change(budget => make_change(edit budget.heading))
}

pub fn change_terms(make_change: pure fn(edit Terms)) {
  change(budget => make_change(edit budget.terms))
}

// The other cap is the one that's saved, which another tab may have just turned off.
pub fn set_project_cap(limit: Limit) {
  change(budget => budget.set_caps(limit, budget.terms.caps.yearly))
}

pub fn set_yearly_cap(limit: Limit) {
  change(budget => budget.set_caps(budget.terms.caps.project, limit))
}

pub fn open(other: Budget) { change(budget => budget = copy other) }
