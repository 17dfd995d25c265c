import ./example { example_budget }
import ./rules/budget { Budget }
import ./views/standing { Standing }
import ./words

var budget = example_budget()

view Page() {
  <main>
    <header class="masthead">
      <Title budget={@budget}/>
    </header>
    <Standing budget={@budget}/>
  </main>
}

view Title(budget: Budget) {
  heading = budget.heading
  details = [heading.investigator, heading.sponsor, words.project_dates(budget.terms)]

  <hgroup>
    <p class="eyebrow">"Research grant budget"</p>
    <h1>
      if heading.title.is_blank() { "Untitled project" } else { {heading.title} }
    </h1>
    <p class="details">{details.filter(detail => not detail.is_blank()).join(" · ")}</p>
  </hgroup>
}
