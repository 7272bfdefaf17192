// The firm's register, which is saved in this browser, and the day on which it's being read.
import json
import locale
import storage
import time { Date }
import extra/undo { History }
import ../rules/backup
import ../rules/directory { Directory }
import ../rules/register { Refusal, Register }
import ../rules/screening { screen }
import ../rules/snapshot { Snapshot }
import ../rules/standing
import ./sample { sample_register }

const storage_key = "register"
pub const undo_steps = 100

pub var today = local_today()
var chosen_day: Date? = none
var history = History<Register>(max_steps: undo_steps)

// Another tab's change clears the history, since Undo would otherwise erase it.
live store = storage.slot(
  storage_key,
  sample_register(@today),
  from_text: backup.decode_stored,
  area: :unsent,
  on.outside_change: @history.clear(),
)

pub live day = @chosen_day else @today

// While `is_unreadable`, this may be the sample, so nothing that follows from it may be shown.
pub live register = @store.value
pub live directory = Directory(@register)
pub live now = Snapshot(@register, @directory, @day)
pub live findings = screen(@now)
pub live is_first_visit = @store.found is none
pub live is_unreadable = @store.is_unreadable
pub live can_undo = @history.can_undo() and not @is_unreadable
pub live can_redo = @history.can_redo() and not @is_unreadable

fn local_today() -> Date { locale.local_date(Clock.now()) else time.date(Clock.now()) }

// The page may be left open overnight.
task follow_calendar {
  loop {
    await sleep(1m)
    if local_today() != @today { @today = local_today() }
  }
}

pub fn read_on(wanted: Date) {
  @chosen_day = if wanted == @today { none } else { wanted }
}

pub fn saved_text() -> Text? { Storage.get(:unsent, storage_key) }

// The register with any change that this tab hasn't heard of, unless it can't be read.
pub fn latest() -> Register? {
  @store.read_again()
  if @is_unreadable { none } else { @register }
}

// A tab that was frozen may not have heard of the damage, so each write looks first.
fn is_still_readable() -> Bool {
  @store.read_again()

  // The slot stops reading while it holds work that the browser had no room for.
  if @store.has_failed and saved_text() is some(text) {
    return backup.decode_stored(text) is not none
  }

  not @is_unreadable
}

// Every edit of the register goes through here.
pub fn change(make_change: pure fn(edit Register) fails Refusal) fails Refusal {
  if not is_still_readable() { fail Refusal.unreadable }
  (before, its_directory) = (copy @register, @directory)
  as_one_step(edited => {
    make_change(edit edited)
    standing.follow(edit edited, before, its_directory)
  })
}

fn as_one_step(make_change: pure fn(edit Register) fails Refusal) fails Refusal {
  before = copy @register
  @store.change(make_change)
  if @register != before { @history.record(before) }
}

// Only this writes over a register that can't be read. The page warns of that in other words than
// of replacing a readable one, so it's refused unless the warning that was given is still true.
pub fn replace_with(next: Register, was_unreadable: Bool) fails Refusal {
  if is_still_readable() {
    if was_unreadable { fail Refusal.repaired }
    return as_one_step(it => it = copy next)
  }

  if not was_unreadable { fail Refusal.unreadable }

  // The slot wouldn't save a register that it already holds, such as the sample or a repaired one.
  if not Storage.set(:unsent, storage_key, json.encode(next)) { fail Refusal.unreadable }
  @store.read_again()
  @history.clear()
}

pub fn step_back() {
  if not is_still_readable() { return }
  var earlier = copy @register
  if @history.undo(edit earlier) { @store.set(earlier) }
}

pub fn step_forward() {
  if not is_still_readable() { return }
  var later = copy @register
  if @history.redo(edit later) { @store.set(later) }
}
