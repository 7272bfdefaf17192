// Follows one decision while the deals around it are moved and struck out. The model knows each tie
// by its own two deals, and has no runs.
import random { Rng }
import time { Date }
import ./directory { Directory }
import ./helpers {
  clashes_among, consent_to, date, dispute, id_of, move_deal, purchase, register_of, sale,
}
import ./percent { Share }
import ./register { Deal, Register }
import ./screening { findings_on }
import ./standing

const last_day = 20

fn day_text(day: Int) -> Text { "2025-01-{(day + 1).zero_pad(2)}" }

// Alder buys a stake in its opponent Birch on each even one of `days`, and sells on each odd one.
// So tie 0 is from the first to the second.
type Story { share: Share, days: List<Int> = [], register: Register }

fn Story.new(share: Share) -> Story {
  var register = register_of(["Alder", "Birch"])
  register.save_matter(none, dispute(register, "Alder", "Birch"))
  Story { share, register }
}

fn buyer_of(deal: Int) -> Str {
  if deal % 2 == 0 { "Alder" } else { "independent" }
}

fn Story.deal(self, at: Int, day: Int) -> Deal {
  sale(@register, day_text(day), buyer_of(at + 1), buyer_of(at), @share, "Birch")
}

// As the page makes each change.
fn Story.change(edit self, make_change: fn(edit Register)) {
  before = copy @register
  make_change(edit @register)
  standing.follow(edit @register, before, Directory(before))
}

fn Story.record(edit self, day: Int) {
  deal = @deal(@days.size, day)
  @change(register => register.record(deal) catch _ { panic("the seller has the shares") })
  @days.push(day)
}

fn Story.move(edit self, at: Int, day: Int) {
  deal = purchase(@register, buyer_of(at), "Birch", day_text(@days[at]))
  @change(register => move_deal(edit register, deal, day_text(day)) catch _ {
    panic("it's in order")
  })

  @days[at] = day
}

fn Story.strike_last(edit self) {
  day = @days.pop() else return
  deal = @deal(@days.size, day)
  @change(register => register.strike(deal.company, deal.transfers[0]) catch _ {
    panic("it's the last")
  })
}

fn Story.decide(edit self, day: Int) {
  read_on = date(day_text(day))
  (seen, directory) = (copy @register, Directory(@register))
  clash = clashes_among(findings_on(seen, directory, read_on))[0]
  standing.record(
    edit @register,
    seen,
    directory,
    consent_to(clash, date("2025-01-01"), read_on: read_on),
  )
}

fn Story.decided_days(self) -> List<Int> {
  directory = Directory(@register)
  days_between(0, last_day + 1).filter(day => {
    found = findings_on(@register, directory, date(day_text(day)))
    standing.with_decisions(@register, directory, found).any(it => it.1 is not none)
  })
}

fn days_between(start: Int, end: Int) -> List<Int> { List.filled_by(end - start, at => start + at) }

// The days of a tie, and of those that have become one with it.
fn Story.days_of(self, tie: Int) -> List<Int> {
  var first = 2 * tie, last = 2 * tie + 1
  if first >= @days.size { return [] }
  while first > 0 and @days[first - 1] == @days[first] { first -= 2 }
  while @days.get(last + 1) is some(next) and next == @days[last] { last += 2 }

  days_between(@days[first], @days.get(last) else last_day + 1)
}

// The deals stay in order, and a tie keeps a day at least.
fn Story.move_any(edit self, edit rng: Rng) {
  at = rng.below(@days.size)
  earliest = if at == 0 { 0 } else { @days[at - 1] + at % 2 }
  latest = if at + 1 == @days.size { last_day } else { @days[at + 1] - (at + 1) % 2 }
  @move(at, rng.between(earliest, latest))
}

test "a decision follows its own tie, and is never on an earlier one that's separate" (seed: u64) {
  var rng = random.new(seed)
  var story = Story(if rng.chance(0.5) { 60 } else { 25 })
  for day in rng.sample(days_between(0, last_day), rng.between(3, 6)).sorted() { story.record(day) }

  var tie = rng.below((story.days.size + 1) / 2)
  read_on = rng.sample(story.days_of(tie), 1)[0]
  story.decide(read_on)

  var has_been_joined = false
  for _ in 0..10 {
    if story.days.size > 1 and rng.chance(0.15) {
      story.strike_last()
    } else {
      story.move_any(edit rng)
    }

    // Striking out both of the deals that parted two ties makes them one.
    if story.days.size == 2 * tie - 1 {
      tie -= 1
      has_been_joined = true
    }

    (own, decided) = (story.days_of(tie), story.decided_days())
    expect decided.filter(day => day < (own.first() else last_day + 1)) == []

    // README.md's Limits has the cases in which it may lapse, or move to a later tie.
    is_overtaken = story.days.get(2 * tie + 2) is some(next) and next <= read_on
    if not is_overtaken and not has_been_joined { expect decided == own }
    if own.first() is some(first) and first < story.days[2 * tie] { has_been_joined = true }
  }
}
