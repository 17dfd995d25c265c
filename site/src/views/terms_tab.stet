// The project's details, and the terms that it's costed under. Each field is saved as it's left.
import widgets/toasts
import ../document { change_heading, change_terms }
import ../field_kinds { FieldKind }
import ../rules/budget { Budget, Heading }
import ../rules/terms { CapBasis, Category, Role, Terms }
import ../rules/units { Limit, Percent, max_years }
import ../words { explain }
import ./field { Field, Objection }
import ./month_field { MonthField }

pub view TermsTab(budget: Budget) {
  // If a field is taken away as it's being typed in, the focus stays here.
  <div class="terms" tabindex="-1">
    <ProjectFields heading={budget.heading} terms={budget.terms}/>
    <CapFields terms={budget.terms}/>
    <PayFields terms={budget.terms}/>
    <OverheadFields terms={budget.terms}/>
  </div>
}

view ProjectFields(heading: Heading, terms: Terms) {
  <section class="panel">
    <h2>"The project"</h2>
    <TextField
      label="Title"
      text={heading.title}
      on.enter={change_heading(it => it.title = copy value)}
    />
    <TextField
      label="Investigator"
      text={heading.investigator}
      on.enter={change_heading(it => it.investigator = copy value)}
    />
    <TextField
      label="Sponsor"
      text={heading.sponsor}
      on.enter={change_heading(it => it.sponsor = copy value)}
    />
    <label>
      "First month"
      <MonthField
        label="First month"
        current={terms.start}
        on.enter={change_terms(it => it.start = value)}
      />
    </label>
    <label>
      "Length"
      <select value={terms.year_count} on.change={change_terms(it => it.year_count = value)}>
        for count in 1..=max_years {
          <option value="{count}">{count.with_noun("year", "years")}</option>
        }
      </select>
    </label>
  </section>
}

view CapFields(terms: Terms) {
  <section class="panel">
    <h2>"The sponsor's limits"</h2>
    <CapField
      label="Project cap"
      limit={terms.caps.project}
      other={terms.caps.yearly}
      on.enter={set_project_cap(value)}
    />
    <fieldset>
      <legend>"It limits"</legend>
      for basis in CapBasis.all {
        <label>
          <input
            type="radio"
            name="cap_basis"
            checked={terms.caps.project_basis == basis}
            on.change={set_basis(basis)}
          />
          {basis.label}
        </label>
      }
    </fieldset>
    <CapField
      label="Yearly cap"
      limit={terms.caps.yearly}
      other={terms.caps.project}
      on.enter={set_yearly_cap(value)}
    />
    <small class="muted">"It limits each year's direct costs. Empty a cap to turn it off."</small>
    <label>
      <input
        type="checkbox"
        checked={terms.caps.leave_out_own_overhead}
        on.change={change_terms(it => it.caps.leave_out_own_overhead = checked)}
      />
      "Leave partners' own overhead out of caps on direct costs"
    </label>
    <TermField
      label="Salary limit"
      kind={field_kinds.limit}
      current={terms.salary_limit}
      placeholder="None"
      on.enter={change_terms(it => it.salary_limit = value)}
    />
    <small class="muted">
      "It's for twelve months, so a nine-month salary has nine twelfths of it."
    </small>
  </section>
}

view PayFields(terms: Terms) {
  <section class="panel">
    <h2>"Raises and benefits"</h2>
    <TermField
      label="Yearly raise, from year 2"
      kind={field_kinds.rate}
      current={terms.yearly_raise}
      on.enter={change_terms(it => it.yearly_raise = value)}
    />
    for role in Role.all {
      <TermField
        label="{role.label} benefits"
        kind={field_kinds.rate}
        current={terms.benefit_rates.of(role)}
        on.enter={set_benefits(role, value)}
      />
    }
  </section>
}

view OverheadFields(terms: Terms) {
  <section class="panel">
    <h2>"Overhead"</h2>
    <TermField
      label="Overhead rate"
      kind={field_kinds.rate}
      current={terms.overhead_rate}
      on.enter={change_terms(it => it.overhead_rate = value)}
    />
    <fieldset class="charged">
      <legend>"It's charged on"</legend>
      for category in Category.all {
        <label>
          <input
            type="checkbox"
            checked={not terms.skipped.has(category)}
            on.change={set_charged(category, checked)}
          />
          {category.label}
        </label>
      }
    </fieldset>
    if not terms.skipped.has(:partners) {
      <TermField
        label="Partner threshold"
        kind={field_kinds.dollars}
        current={terms.partner_threshold}
        on.enter={change_terms(it => it.partner_threshold = value)}
      />
      <small class="muted">
        "Overhead covers only this much of each partner's total, once for the whole project."
      </small>
    }
  </section>
}

fn set_project_cap(limit: Limit) {
  document.set_project_cap(limit) catch refusal {
    toasts.show("Project cap: {explain(refusal)}", kind: :error)
  }
}

fn set_yearly_cap(limit: Limit) {
  document.set_yearly_cap(limit) catch refusal {
    toasts.show("Yearly cap: {explain(refusal)}", kind: :error)
  }
}

fn set_basis(basis: CapBasis) { change_terms(it => it.caps.project_basis = basis) }

fn set_benefits(role: Role, rate: Percent) { change_terms(it => it.benefit_rates.set(role, rate)) }

fn set_charged(category: Category, is_charged: Bool) {
  change_terms(it => it.set_charged(category, is_charged))
}

view TextField(label: Str, text: Text, on.enter: Text) {
  <label>
    {label} <Field
      class="text"
      label={label}
      kind={field_kinds.any_text}
      current={text}
      on.enter={on.enter(value)}
    />
  </label>
}

fn losing_the_last_cap(label: Str, other: Limit, limit: Limit) -> Text? {
  if limit == :off and other == :off { "{label}: {explain(:no_cap_left)}" } else { none }
}

view CapField(label: Str, limit: Limit, other: Limit, on.enter: Limit) {
  <TermField
    label={label}
    kind={field_kinds.limit}
    current={limit}
    placeholder="None"
    objection={losing_the_last_cap(label, other, _)}
    on.enter={on.enter(value)}
  />
}

// A figure's field, with its label and its unit.
view TermField<T: Owned + Copy>(
  label: Str,
  kind: FieldKind<T>,
  current: T,
  objection: Objection<T>? = none,
  on.enter: T,
  ...input,
) {
  <label>
    {label}
    <span class="input">
      if not kind.prefix.is_empty() { <span>{kind.prefix}</span> }
      <Field
        label={label}
        kind={kind}
        current={current}
        objection={objection}
        on.enter={on.enter(value)}
        ...
      />
      if not kind.suffix.is_empty() { <span>{kind.suffix}</span> }
    </span>
  </label>
}
