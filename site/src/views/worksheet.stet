// The table of lines, with a field for each year's months or dollars.
import fields
import extra/data_table { Column, Query, column }
import widgets/toasts
import ../document
import ../field_kinds
import ../rules/budget { Budget, Refusal, max_lines }
import ../rules/lines { Line }
import ../rules/terms { Terms }
import ../rules/totals
import ../rules/units { Dollars, Months, Year }
import ../words { dollars, explain, percent, year_name }
import ./field { Field }

pub data Row { id: Int, position: Size, name: Text, overhead: Int, total: Int }
pub Row is fields.Fields

fn row_for(budget: Budget, position: Size) -> Row {
  line = budget.lines[position]
  direct = budget.terms.years().sum(year => line.direct_in(year, budget.terms))
  total = totals.line_total(budget, position)
  Row { id: line.id, position, name: "{line.name}", overhead: total - direct, total }
}

fn columns_for(terms: Terms) -> List<Column> {
  var columns: List<Column> = [column("name", "Line", cell_class: "wrap")]
  for year in terms.years() {
    columns.push(column(year_name(year), year_name(year), numeric: true, has_data: false))
  }

  columns + [column("overhead", "Overhead"), column("total", "Total")]
}

pub data NamePress { id: Int, is_by_key: Bool }

// Going to a line's field chooses it, and pressing its name opens it. Both send the line's id.
pub view Worksheet(budget: Budget, chosen: Size?, on.choose: Int, on.open: NamePress) {
  // Every line is on the one page, so that Tab goes through them all.
  var query = Query { page_size: max_lines }
  live rows = budget.positions_by_category().map(position => row_for(budget, position))
  live columns = columns_for(budget.terms)

  // With the name in a row's key, what's being typed doesn't pass to another budget's line.
  live table = data_table.table(
    @rows,
    row => "{row.id} {row.name}",
    @columns,
    @query,
    on.query: @query = value,
  )

  // If a field is taken away as it's being typed in, the focus stays here.
  <div class="worksheet" tabindex="-1" class.long={budget.terms.year_count > 3}>
    <data_table.Table
      table={@table}
      label="Lines"
      empty="Nothing is budgeted yet. Add a person, an expense or a partner."
    >
      view cell(row, field) {
        line = budget.lines.get(row.position) else return
        match field {
          "name" => <LineName
            line={line}
            is_chosen={row.position == chosen}
            on.open={on.open(value)}
          />
          "overhead" => "{dollars(row.overhead)}"
          "total" => <b>{dollars(row.total)}</b>
          else => for year in budget.terms.years() {
            if field == year_name(year) {
              <YearField line={line} year={year} on.focus={on.choose(row.id)}/>
            }
          }
        }
      }
    </data_table.Table>
  </div>
}

view LineName(line: Line, is_chosen: Bool, on.open: NamePress) {
  <div class="line-name tone-{line.category().name}">
    <button
      class="plain"
      aria-current={is_chosen}
      on.click={on.open(NamePress { id: line.id, is_by_key: event.click_count == 0 })}
    >
      "{line.name}"
    </button>
    <small class="swatch">
      match line.item {
        :person(person) => "{person.role.label}"
        :expense(expense) => {
          "{expense.kind.label}"
          if expense.rate_to_show() is some(rate) { ", plus its own {percent(rate)}" }
        }
      }
    </small>
  </div>
}

fn explain_months(line: Line, refusal: Refusal) -> Text {
  remedy = if refusal is :not_available(_, _) { " Press Edit to change that." } else { "" }
  "{line.name}: {explain(refusal)}{remedy}"
}

fn overbooking(line: Line, year: Year, months: Months) -> Text? {
  :person(person) = line.item else return none
  available = person.efforts[year].available
  if months > available { explain_months(line, :not_available(year, available)) } else { none }
}

view YearField(line: Line, year: Year, on.focus) {
  fn set_months(months: Months) {
    document.set_months(line, year, months) catch refusal {
      toasts.show(explain_months(line, refusal), kind: :error)
    }
  }

  fn set_amount(amount: Dollars) {
    document.set_amount(line, year, amount) catch refusal {
      toasts.show(explain(refusal), kind: :error)
    }
  }

  <label class="year-field" on.focusin={on.focus()}>
    match line.item {
      :person(person) => {
        <Field
          label="{line.name}, months in year {year + 1}"
          kind={field_kinds.months_or_zero}
          current={person.efforts[year].months}
          objection={overbooking(line, year, _)}
          on.enter={set_months(value)}
        />
        <small>"mo"</small>
      }
      :expense(expense) => {
        <small>"$"</small>
        <Field
          label="{line.name}, dollars in year {year + 1}"
          kind={field_kinds.dollars_or_zero}
          current={expense.amounts[year]}
          on.enter={set_amount(value)}
        />
      }
    }
  </label>
}
