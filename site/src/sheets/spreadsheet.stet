// The totals and the yearly budgets as CSV, one sheet below another.
import csv
import ../rules/budget { Budget }
import ../rules/cap { amount_of, capped_cost, caps_in_force, is_on_total, room_under }
import ../words { cap_name, year_name }
import ./sheet { Cell, Sheet, SheetRow, money }
import ./summary { category_sheet, counted_sheet, university_sheet }
import ./yearly { year_sheet }

pub fn spreadsheet_text(budget: Budget) -> Text {
  var writer = csv.Writer.for_people(',')
  write_sheet(edit writer, "Category", category_sheet(budget))
  for year in budget.terms.years() {
    write_below(edit writer, year_name(year), year_sheet(budget, year))
  }

  if budget.terms.caps.has_both() { write_below(edit writer, "Caps", room_sheet(budget)) }
  if counted_sheet(budget) is some(sheet) {
    write_below(edit writer, "What a cap on direct costs counts", sheet)
  }

  if university_sheet(budget) is some(sheet) {
    write_below(edit writer, "Paid by the university", sheet)
  }

  // Without this mark, Excel garbles accented names.
  "\u{feff}{writer.take_text()}"
}

// The page and the printout have these figures beside the bar.
fn room_sheet(budget: Budget) -> Sheet {
  rows = caps_in_force(budget.terms).map(cap => SheetRow {
    label: cap_name(cap),
    note: if is_on_total(budget.terms, cap) { "Total cost" } else { "Direct costs" },
    cells: [amount_of(budget.terms, cap), capped_cost(budget, cap), room_under(budget, cap)].map(
      money
    ),
  })

  Sheet { corner: "Caps", headers: ["Cap", "Counted", "Left"], rows }
}

fn write_below(edit writer: csv.Writer, title: Str, sheet: Sheet) {
  writer.write_row(["", ""])
  write_sheet(edit writer, title, sheet)
}

fn write_sheet(edit writer: csv.Writer, title: Str, sheet: Sheet) {
  write_row(edit writer, title, "Note", sheet.headers)
  for row in sheet.rows {
    write_row(edit writer, row.label, row.note, row.cells.map(plain))
  }
}

fn write_row(edit writer: csv.Writer, label: Str, note: Str, figures: [Text]) {
  writer.write_cell(label)
  writer.write_cell(note)
  for figure in figures { writer.write_cell(figure) }

  writer.end_row()
}

// A spreadsheet in any language can add up a bare number.
fn plain(cell: Cell) -> Text {
  match cell {
    :money(amount) => "{amount}"
    :words(text) => text
  }
}
