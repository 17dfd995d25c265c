// Draws a sheet. Its rows lead up to their totals, so they can't be sorted.
import fields
import extra/data_table { Column, Query, column }
import ../sheets/sheet { Sheet, SheetRow }
import ../words { dollars }

pub data Numbered { number: Int, row: SheetRow }
pub Numbered is fields.Fields

fn columns_for(sheet: Sheet) -> List<Column> {
  figures = sheet.headers.map(header => column(header, header, numeric: true, has_data: false))
  [column("row.label", sheet.corner, sortable: false, cell_class: "wrap")] + figures
}

pub view SheetTable(sheet: Sheet, label: Str) {
  live rows =
    List.filled_by(sheet.rows.size, number => Numbered { number, row: sheet.rows[number] })
  live columns = columns_for(sheet)
  live one_page = Query { page_size: sheet.rows.size }
  live table = data_table.table(@rows, it => "{it.number}", @columns, @one_page)

  <div class="sheet">
    <data_table.Table table={@table} label={label} cards={false} class="pin-first">
      view row(index, shown) {
        <data_table.TableRow
          table={@table}
          index={index}
          row={shown}
          data-style={shown.record.row.style}
        >
          view cell(record, field) {
            <Cell row={record.row} figure={sheet.headers.find(field)}/>
          }
        </data_table.TableRow>
      }
    </data_table.Table>
  </div>
}

view Cell(row: SheetRow, figure: Size?) {
  if figure is some(index) {
    match row.cells[index] {
      :money(amount) => "{dollars(amount)}"
      :words(text) => "{text}"
    }
  } else {
    "{row.label}"
    if not row.note.is_empty() { " " <small>{row.note}</small> }
  }
}
