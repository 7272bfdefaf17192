// The firm's register, which is saved in this browser, and the day on which it's being read.
import locale
import storage
import time { Date }
import extra/undo { History }
import ../rules/directory { Directory }
import ../rules/register { Register }
import ../rules/screening { screen }
import ../rules/snapshot { Snapshot }
import ./sample { sample_register }

pub var today = local_today()
var chosen_day: Date? = none
var history = History<Register>(max_steps: 100)

// Another tab's change clears the history, since Undo would otherwise erase it.
live store = storage.slot(
  "register",
  sample_register(@today),
  area: :unsent,
  on.outside_change: @history.clear(),
)

pub live day = @chosen_day else @today
pub live register = @store.value
pub live directory = Directory(@register)
pub live now = Snapshot(@register, @directory, @day)
pub live findings = screen(@now)
pub live is_first_visit = @store.found is none
pub live is_unreadable = @store.is_unreadable
pub live can_undo = @history.can_undo()
pub live can_redo = @history.can_redo()

fn local_today() -> Date { locale.local_date(Clock.now()) else time.date(Clock.now()) }

// The page may be left open overnight.
task follow_calendar {
  loop {
    await sleep(1m)
    if local_today() != @today { @today = local_today() }
  }
}

pub fn read_on(wanted: Date) {
  @chosen_day = if wanted == @today { none } else { wanted }
}

// Every change to the register goes through here.
pub fn change<R: Owned, E>(make_change: pure fn(edit Register) -> R fails E) -> R fails E {
  before = copy @register
  answer = @store.change(make_change)
  if @register != before { @history.record(before) }
  answer
}

pub fn step_back() {
  var earlier = copy @register
  if @history.undo(edit earlier) { @store.set(earlier) }
}

pub fn step_forward() {
  var later = copy @register
  if @history.redo(edit later) { @store.set(later) }
}
