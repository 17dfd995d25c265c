import widgets/toasts
import ./document
import ./rules/budget { Budget }
import ./views/standing { Standing }
import ./views/lines_tab { LinesTab }
import ./words

live budget = document.current

view Page() {
  <main>
    <header class="masthead">
      <Title budget={@budget}/>
    </header>
    <Standing budget={@budget}/>
    <LinesTab budget={@budget}/>
    <toasts.ToastList/>
  </main>
}

view Title(budget: Budget) {
  heading = budget.heading
  details = [heading.investigator, heading.sponsor, words.project_dates(budget.terms)]

  <hgroup>
    <p class="eyebrow">"Research grant budget"</p>
    <h1>
      if heading.title.is_blank() { "Untitled project" } else { {heading.title} }
    </h1>
    <p class="details">{details.filter(detail => not detail.is_blank()).join(" · ")}</p>
  </hgroup>
}
