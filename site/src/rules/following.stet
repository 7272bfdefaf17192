// Keeping each decision's `since` at the start of its own tie.
//
// A register doesn't say which of two ties a run is, once their dates have moved. So that's worked
// out at each change, from the days that the runs before it and after it have in common.
part of standing

// `seen` is the register that the lawyer was shown, and the directory is that one's.
pub fn record(edit register: Register, seen: Register, directory: Directory, decision: Decision) {
  claim register.differs_only_in_decisions(old register)

  var calendar = Calendar(seen, directory)
  since = calendar.start_of_run(decision, decision.day_read())
  moves = moves_among([Decision { ..decision, since }], seen, directory, register)
  register.decide(Decision { ..decision, since: moves.get(0) else since })
}

// Every edit ends with this. `before` is the register as it was, and the directory is that one's.
pub fn follow(edit register: Register, before: Register, directory: Directory) {
  claim register.differs_only_in_decisions(old register)

  for at, since in moves_among(register.decisions, before, directory, register) {
    register.move_decision(at, since)
  }
}

// The new `since` of each decision that needs one, by its position.
fn moves_among(
  decisions: [Decision],
  before: Register,
  directory: Directory,
  after: Register,
) -> Map<Int, Date> {
  var was = Calendar(before, directory), moves = Map<Int, Date>()
  affected = followed_among(decisions).filter(it => was.may_move(it, after))
  if affected.is_empty() { return moves }

  new_directory = Directory(after)
  var now = Calendar(after, new_directory)
  for it in affected {
    if around(it.since).any(day => was.fits(it.decision, day) != now.fits(it.decision, day)) {
      moves[it.at] = moved(it.since, was.runs(it.decision), now.runs(it.decision))
    }
  }

  moves
}

// `since` stays unless a change alters whether the decision fits on one of these days.
fn around(since: Date) -> [Date; 2] { [since.plus_days(-1) else since, since] }

// This spares most changes any screening.
fn Calendar.may_move(self, followed: Followed, after: Register) -> Bool {
  (facts, since) = (followed.decision.facts, followed.since)
  parties = [facts.client, facts.opponent]
  after.policy != @register.policy
    or parties.any(id => after.matters_of(id) != @register.matters_of(id))
    or @register.companies.any(
      (id, was) => after.companies.get(id) is some(now)
        and now.ledger != was.ledger
        and around(since).any(day => now.ledger.stakes_on(day) != was.ledger.stakes_on(day))
        and @related_to(parties).has(id)
    )
}

// Where `since` goes when a decision's runs change from `was` to `now`.
fn moved(since: Date, was: [Run], now: [Run]) -> Date {
  run = now.first_where(it => it.lasts_to(since)) else return since
  own: Run? = if was.first_where(it => it.lasts_to(since)) is some(first) and first.meets(run) {
    first
  } else {
    none
  }

  // Its own tie may have been put off. Any other is a later tie, which it only covers for now.
  if since <= run.start {
    return if own is some(it) and it.start <= since { run.start } else { since }
  }

  // Its own tie has been brought forward.
  if not was.any(it => it.start < since and it.meets(run)) { return run.start }

  // An earlier tie has become one with its own. `since` is where they may part again.
  if own is some(it) { return max(since, it.start) }

  // An earlier tie has grown. If it no longer ends at all, nothing is left to part the two.
  run.end else since
}
