import widgets/tabs
import widgets/toasts
import ./document
import ./rules/budget { Budget }
import ./views/standing { Standing }
import ./views/lines_tab { LinesTab }
import ./views/terms_tab { TermsTab }
import ./words

table Tab | label: Str {
  lines   | "Lines"
  terms   | "Terms"
}

var current_tab = Tab.lines

live budget = document.current

view Page() {
  <main>
    <header class="masthead">
      <Title budget={@budget}/>
    </header>
    <Standing budget={@budget}/>
    <tabs.Tabs
      id="parts"
      aria-label="Parts of the budget"
      items={Tab.all}
      selected={@current_tab}
      on.select={@current_tab = value}
    >
      view label(tab) { {tab.label} }
    </tabs.Tabs>
    <tabs.Panel id="parts">
      match @current_tab {
        :lines => <LinesTab budget={@budget}/>
        :terms => <TermsTab budget={@budget}/>
      }
    </tabs.Panel>
    <toasts.ToastList/>
  </main>
}

view Title(budget: Budget) {
  heading = budget.heading
  details = [heading.investigator, heading.sponsor, words.project_dates(budget.terms)]

  <hgroup>
    <p class="eyebrow">"Research grant budget"</p>
    <h1>
      if heading.title.is_blank() { "Untitled project" } else { {heading.title} }
    </h1>
    <p class="details">{details.filter(detail => not detail.is_blank()).join(" · ")}</p>
  </hgroup>
}
