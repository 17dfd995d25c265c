// The panel about the chosen line.
import icons { Icon }
import widgets/dialog
import widgets/toasts
import ../document
import ../rules/budget { Budget }
import ../rules/lines { Line }
import ../sheets/working { working_sheet }
import ../words { explain }
import ./growth_panel { GrowthPanel }
import ./move_buttons { MoveButtons }
import ./sheet_table { SheetTable }
import ./threshold { Threshold }

action remove(line: Line) {
  skip if running

  if await dialog.confirm("Remove {line.name}?", accept: "Remove", is_destructive: true) {
    document.remove(line) catch refusal { toasts.show(explain(refusal), kind: :error) }
  }
}

pub view Inspector(budget: Budget, position: Size, on.revise, on.leave) {
  line = budget.lines[position]

  <aside
    id="inspector"
    class="panel tone-{line.category().name}"
    aria-label="The chosen line"
    tabindex="-1"
    on.keydown.escape={on.leave()}
  >
    <header>
      <h2>"{line.name}"</h2>
      <button class="ghost small" on.click={on.revise()}><Icon name={icons.pencil}/>"Edit"</button>
      <button
        class="ghost small icon"
        aria-label="Remove this line"
        data-tip="Remove this line"
        on.click={remove(line)}
      >
        <Icon name={icons.trash_2}/>
      </button>
    </header>
    // Below the advice, whose length changes, these would shift from under the pointer.
    if budget.terms.year_count > 1 { <MoveButtons key={line.name.key} line={line}/> }
    <GrowthPanel budget={budget} position={position}/>
    if line.item is :expense(partner)
        and line.is_partner()
        and not budget.terms.skipped.has(:partners) {
      <Threshold costs={partner.costs()} terms={budget.terms}/>
    }
    <section class="working">
      <h3>"How it's worked out"</h3>
      <SheetTable sheet={working_sheet(budget, position)} label="How it's worked out"/>
    </section>
  </aside>
}
