// The buttons that act on the whole budget.
import icons { Icon }
import ../document
import ./file_menu { FileMenu }

pub view Toolbar(on.start, on.print) {
  <div class="row screen-only">
    <button
      class="ghost icon"
      aria-label="Undo"
      data-tip="Undo"
      disabled={not document.can_undo}
      on.click={document.undo()}
    >
      <Icon name={icons.undo_2}/>
    </button>
    <button
      class="ghost icon"
      aria-label="Redo"
      data-tip="Redo"
      disabled={not document.can_redo}
      on.click={document.redo()}
    >
      <Icon name={icons.redo_2}/>
    </button>
    <FileMenu on.start={on.start()}/>
    // The focus stays in a field, so that a figure that would be refused there stops the print.
    <button id="print" on.mousedown.prevent={} on.click={on.print()}>
      <Icon name={icons.printer}/>"Print"
    </button>
  </div>
}
