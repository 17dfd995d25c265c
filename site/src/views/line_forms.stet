// The forms for a line. They have fields only for the project's years, and keep the later ones.
import calls
import ../field_kinds
import ../rules/lines { Expense, ExpenseKind, Item, Line }
import ../rules/names { Name }
import ../rules/people { Effort, Efforts, PaidMonths, Person }
import ../rules/terms { Role, Terms }
import ../rules/units { Amounts, Months, Percent, max_years }
import ../typed_dollars { TypedDollars }
import ../words { explain, number, percent, year_name }
import ./field { read_typed }

pub data Entry { name: Name, item: Item }

data TypedEffort { months: Months?, available: Months }
data TypedAmount { dollars: TypedDollars? }

// If the project is lengthened, a new person isn't assumed to have time in the added years.
const no_time: Efforts = List.filled(max_years, Effort { months: 0, available: 0 })

// `saved` is none for a new person, who's shown the `people` that the budget has.
pub view PersonForm(
  saved_name: Name?,
  saved: Person?,
  terms: Terms,
  people: [Line] = [],
  on.save: Entry,
  on.cancel,
) {
  fn save(
    name: Name,
    role: Role,
    salary: TypedDollars,
    paid_months: PaidMonths,
    years: List<TypedEffort>,
  ) {
    var efforts = saved?.efforts else no_time
    for year, typed in years {
      months = typed.months else 0
      if months > typed.available {
        fail calls.invalid(
          explain(:not_available(year, typed.available)),
          field: "years[{year}].months",
        )
      }

      efforts[year] = Effort { months, available: typed.available }
    }

    await on.save(Entry {
      name,
      item: :person(Person { role, salary: salary.amount, paid_months, efforts }),
    })
  }

  // allow(unchecked-edit): document.revise refuses a line that has changed since its form opened.
  <form id="line-form" on.submit={await save(form)}>
    <AlreadyListed lines={people} noun="person"/>
    <label>"Name" <input name="name" value={saved_name} autocomplete="off" autofocus/></label>
    <label>
      "Role"
      <select name="role" value={saved?.role else Role.faculty}>
        for role in Role.all {
          <option value={role.name}>
            "{role.label}, with {percent(terms.benefit_rates.of(role))} benefits"
          </option>
        }
      </select>
    </label>
    <div class="pair">
      <label>
        "Salary in year 1 ($)"
        <input
          name="salary"
          inputmode="numeric"
          value={saved.map(it => TypedDollars { amount: it.salary })}
        />
      </label>
      <label>
        "Months that it pays for"
        <input name="paid_months" inputmode="numeric" value={saved?.paid_months else 12}/>
        <small>"An academic year is often 9."</small>
      </label>
    </div>
    <EffortFields saved={saved} terms={terms}/>
    <Buttons on.cancel={on.cancel()}/>
  </form>
}

view EffortFields(saved: Person?, terms: Terms) {
  <div class="efforts">
    <div aria-hidden="true"><b>"Months"</b><b>"On this project"</b><b>"Available"</b></div>
    for year in terms.years() {
      effort = saved.map(person => person.efforts[year])
      <div>
        <span>{year_name(year)}</span>
        <input
          name="years[{year}].months"
          aria-label="Months in year {year + 1}"
          inputmode="decimal"
          placeholder="0"
          value={effort.map(it => number(it.months)) else ""}
        />
        <input
          name="years[{year}].available"
          aria-label="Months available in year {year + 1}"
          inputmode="decimal"
          value={number(effort?.available else 12)}
        />
      </div>
    }
    <small class="muted">"Available time is what's left after teaching and other grants."</small>
  </div>
}

pub view ExpenseForm(
  saved_name: Name?,
  saved: Expense,
  terms: Terms,
  partners: [Line] = [],
  on.save: Entry,
  on.cancel,
) {
  var chosen_kind = saved.kind

  fn save(name: Name, kind: ExpenseKind, years: List<TypedAmount>, own_rate: Text?) {
    var amounts: Amounts = saved.amounts
    for year, typed in years { amounts[year] = typed.dollars?.amount else 0 }

    rate = if kind == :partner { some(read_own_rate(own_rate else "")) } else { none }
    await on.save(Entry { name, item: :expense(Expense { kind, amounts, own_rate: rate }) })
  }

  // allow(unchecked-edit): document.revise refuses a line that has changed since its form opened.
  <form id="line-form" on.submit={await save(form)}>
    if @chosen_kind == :partner { <AlreadyListed lines={partners} noun="partner"/> }
    <label>"Name" <input name="name" value={saved_name} autocomplete="off" autofocus/></label>
    <label>
      "Kind"
      <select name="kind" value={saved.kind} on.input={@chosen_kind = value}>
        for kind in ExpenseKind.all { <option value={kind.name}>{kind.label}</option> }
      </select>
    </label>
    <div class="amounts">
      for year in terms.years() {
        amount = saved.amounts[year]
        <label>
          "{year_name(year)} ($)"
          <input
            name="years[{year}].dollars"
            inputmode="numeric"
            placeholder="0"
            value={if amount == 0 { "" } else { amount.with_commas() }}
          />
        </label>
      }
    </div>
    if @chosen_kind == :partner {
      <label>
        "Its own overhead rate (%)"
        <input
          name="own_rate"
          aria-label="Its own overhead rate (%)"
          inputmode="decimal"
          value={number(saved.own_rate else 0)}
        />
        <small>"The dollars above are its direct costs, and this is added to them."</small>
      </label>
    }
    <Buttons on.cancel={on.cancel()}/>
  </form>
}

// It takes just what the rates in the terms do.
fn read_own_rate(text: Str) -> Percent {
  read_typed(field_kinds.rate, text)
    else fail calls.invalid("Enter {field_kinds.rate.wanted}.", field: "own_rate")
}

// The page can't tell that two different names are for one person or partner, but the reader can.
view AlreadyListed(lines: [Line], noun: Str) {
  if lines.is_empty() { return }

  <div class="listed">
    <p id="listed">"Each {noun} belongs on one line. The budget already has:"</p>
    <ul tabindex="0" aria-labelledby="listed">
      for line in lines { <li>"{line.name}"</li> }
    </ul>
  </div>
}

view Buttons(on.cancel) {
  <footer>
    <button type="button" on.click={on.cancel()}>"Cancel"</button>
    <button class="primary">"Save"</button>
  </footer>
}
