// What the decisions that earlier versions saved lack, and what stands in for it. They stay as they
// were saved, so these fields are optional, and the rules only read them through this file.
part of decision

// One that lacks `read_on` goes by its own date.
pub fn Decision.day_read(self) -> Date { @read_on else @day }

// One that lacks `since` goes by the first day on which its pair could be tied, so it may move to
// an earlier tie.
pub fn Decision.tie_start(self, first_possible: Date) -> Date { @since else first_possible }

// A decision whose `since` is kept up to date, with its position in the list.
pub data Followed { at: Int, decision: read Decision, since: Date }

// One that lacks `since` never gains it.
pub fn followed_among(decisions: [Decision]) -> List<Followed> {
  var found = List<Followed>()
  for at, decision in decisions {
    if decision.since is some(since) { found.push(Followed { at, decision, since }) }
  }

  found
}

// One that lacks `closer` goes by its first path alone. That differs from `some(none)`, which says
// that the page looked for a second path and found none.
fn Facts.has_closer_of(self, now: Facts) -> Bool { @closer is none or @closer == now.closer }
