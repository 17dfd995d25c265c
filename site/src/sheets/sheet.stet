// A table of figures, ready to draw or export. The files beside this one fill them in from a
// budget.
import ../rules/terms { Terms }
import ../rules/units { Year }
import ../words { year_name }

// A `memo` row explains others, and isn't part of any sum.
pub type Style = cost | memo | subtotal | total

pub type Cell = money(Int) | words(Text)

pub fn money(amount: Int) -> Cell { :money(amount) }

pub data SheetRow { label: Text, cells: List<Cell>, style: Style = :cost, note: Text = "" }

// `corner` is the header above the rows' labels.
pub data Sheet { corner: Text, headers: List<Text>, rows: List<SheetRow> }

// A cell that has words, or is blank, counts as nothing.
pub spec fn SheetRow.amount(self, column: Int) -> Int {
  if @cells.get(column) is some(:money(amount)) { amount } else { 0 }
}

// What a reader gets by adding up a column's costs.
pub spec fn costs_down(rows: [SheetRow], column: Int) -> Int {
  rows.sum(row => if row.style == :cost { row.amount(column) } else { 0 })
}

pub proof fn rows_add_up_as_their_items_do<T: Exact>(
  rows: [SheetRow],
  column: Int,
  items: [T],
  amount_of: fn(T) -> Int,
) {
  require rows.size == items.size
  require every i, row in rows {
    row.style == :cost and row.amount(column) == amount_of(items[i])
  }

  claim costs_down(rows, column) == items.sum(amount_of)
  decreases rows.size

  if rows.size > 0 {
    rows_add_up_as_their_items_do(rows[1..], column, items[1..], amount_of)
  }
}

// The row at that index is the sum of the costs above it, in every column.
pub spec fn Sheet.adds_up_at(self, index: Int) -> Bool {
  0 <= index < @rows.size and every column in 0..@headers.size {
    costs_down(@rows[..index], column) == @rows[index].amount(column)
  }
}

pub fn year_headers(terms: Terms) -> List<Text> { terms.years().map(year_name) }

pub fn yearly_row(terms: Terms, label: Str, style: Style, cost_in: fn(Year) -> Int) -> SheetRow {
  SheetRow { label, style, cells: terms.years().map(year => money(cost_in(year))) }
}
