// The page's title, and what can be done to the register as a whole.
import icons { Icon }
import ../state/firm
import ./register_menu { RegisterMenu }

pub view Masthead() {
  <header class="masthead dark">
    <h1><Icon name={icons.scale}/>"Client Families and Conflicts"</h1>
    <button
      class="ghost icon"
      aria-label="Undo"
      data-tip="Undo"
      disabled={not firm.can_undo}
      on.click={firm.step_back()}
    >
      <Icon name={icons.undo_2}/>
    </button>
    <button
      class="ghost icon"
      aria-label="Redo"
      data-tip="Redo"
      disabled={not firm.can_redo}
      on.click={firm.step_forward()}
    >
      <Icon name={icons.redo_2}/>
    </button>
    <RegisterMenu/>
  </header>
}
