// A table of figures, ready to draw or export. The files beside this one fill them in from a
// budget.
import ../rules/terms { Terms }
import ../rules/units { Year }
import ../words { year_name }

// A `memo` row explains others, and isn't part of any sum.
pub type Style = cost | memo | subtotal | total

pub type Figure = money(Int) | words(Text)

pub fn money(amount: Int) -> Figure { :money(amount) }

pub data SheetRow { label: Text, cells: List<Figure>, style: Style = :cost, note: Text = "" }

// `corner` is the header above the rows' labels.
pub data Sheet { corner: Text, headers: List<Text>, rows: List<SheetRow> }

// A cell that has words, or is blank, counts as nothing.
pub spec fn SheetRow.amount(self, column: Int) -> Int {
  if @cells.get(column) is some(:money(amount)) { amount } else { 0 }
}

// What a reader gets by adding up a column's costs.
pub spec fn costs_down(rows: [SheetRow], column: Int) -> Int {
  rows.sum(row => if row.style == :cost { row.amount(column) } else { 0 })
}

pub fn year_headers(terms: Terms) -> List<Text> { terms.years().map(year_name) }

pub fn yearly_row(terms: Terms, label: Str, style: Style, cost_in: fn(Year) -> Int) -> SheetRow {
  SheetRow { label, style, cells: terms.years().map(year => money(cost_in(year))) }
}
