import form_state
import router
import widgets/dialog
import widgets/shortcuts { Command }
import widgets/tabs
import widgets/toasts
import widgets/tooltips
import ./document
import ./rules/budget { Budget }
import ./views/field { typing_problem }
import ./views/file_menu { UnreadableWarning, start_new_budget }
import ./views/standing { Standing }
import ./views/lines_tab { LinesTab }
import ./views/terms_tab { TermsTab }
import ./views/toolbar { Toolbar }
import ./views/totals_tab { TotalsTab }
import ./views/yearly_tab { YearlyTab }
import ./words

table Tab | label: Str {
  lines   | "Lines"
  terms   | "Terms"
  totals  | "Totals"
  yearly  | "Yearly budgets"
}

type Shortcut = undo | redo | print

const commands: List<Command<Shortcut>> = [
  Command { id: :undo, label: "Undo", keys: "mod+z" },
  Command { id: :redo, label: "Redo", keys: "mod+shift+z" },
  Command { id: :print, label: "Print", keys: "mod+p" },
]

var listener = shortcuts.Listener()
var current_tab = Tab.lines

live budget = document.current

task ask_before_losing_work {
  run while field.is_typing or form_state.is_dirty("line-form") or document.is_unsaved

  await router.ask_before_leaving("Leave without saving?")
}

action start() {
  skip if running

  if await start_new_budget() { @current_tab = :terms }
}

action print_budgets() {
  skip if running

  if typing_problem() is some(problem) {
    toasts.show("{problem} Nothing was printed.", kind: :error)
    return
  }

  // Taking the focus from a field saves what has been typed in it.
  Window.focus("print")
  await next_draw()

  @current_tab = :yearly
  await next_draw()
  Window.print()
}

fn press(key: KeyEvent) {
  shortcut = @listener.press(key, commands) else return
  match shortcut {
    :undo => document.undo()
    :redo => document.redo()
    :print => print_budgets()
  }
}

view Page() {
  <main on.keydown={press(event)}>
    <header class="masthead">
      <Title budget={@budget}/>
      <Toolbar on.start={start()} on.print={print_budgets()}/>
    </header>
    if document.is_unreadable { <UnreadableWarning/> }
    <Standing budget={@budget}/>
    <tabs.Tabs
      id="parts"
      aria-label="Parts of the budget"
      items={Tab.all}
      selected={@current_tab}
      on.select={@current_tab = value}
    >
      view label(tab) { {tab.label} }
    </tabs.Tabs>
    <tabs.Panel id="parts">
      match @current_tab {
        :lines => <LinesTab budget={@budget}/>
        :terms => <TermsTab budget={@budget}/>
        :totals => <TotalsTab budget={@budget}/>
        :yearly => <YearlyTab budget={@budget}/>
      }
    </tabs.Panel>
    <dialog.ConfirmDialog/>
    <toasts.ToastList/>
    <tooltips.Tooltips/>
  </main>
}

view Title(budget: Budget) {
  heading = budget.heading
  details = [heading.investigator, heading.sponsor, words.project_dates(budget.terms)]

  <hgroup>
    <p class="row">
      <span class="eyebrow">"Research grant budget"</span>
      if document.is_example {
        <small class="screen-only">
          "Example · "
          <button class="link" on.click={start()}>"Start your own"</button>
        </small>
      }
    </p>
    <h1>
      if heading.title.is_blank() { "Untitled project" } else { {heading.title} }
    </h1>
    <p class="details">{details.filter(detail => not detail.is_blank()).join(" · ")}</p>
  </hgroup>
}
