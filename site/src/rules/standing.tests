// Compares the decisions that stand with a plain model, which screens every day and lists the runs.
import random { Rng }
import ./drawn_firm { date_of, day_for, deal_for, draw_firm, draw_sale, register_for }
import ./helpers {
  buy, clashes_among, consent_to, date, dispute, move_deal, purchase, register_of, sale,
}
import ./matter { Matter }
import ./plain_firm { Firm, Sale, last_day }
import ./register { RecordedDeal, SeenMatter }

// Each day's findings.
fn calendar_of(register: Register) -> List<List<Finding>> {
  directory = Directory(register)
  List.filled_by(last_day + 1, day => findings_on(register, directory, date_of(day)))
}

fn facts_of(found: [Finding]) -> List<Facts> { clashes_among(found).map(clash => Facts(clash)) }

fn fits(decision: Decision, finding: Finding) -> Bool {
  facts_of([finding]).any(it => decision.applies_to(it))
}

fn model_days(decision: Decision, calendar: [List<Finding>]) -> List<Int> {
  var runs = List<List<Int>>()
  for day, found in calendar {
    if not found.any(it => fits(decision, it)) { continue }
    if runs.last()?.last() != day - 1 { runs.push([]) }
    runs[runs.size - 1].push(day)
  }

  if decision.since is some(since) { runs.retain(run => run.any(day => day >= day_for(since))) }
  read_on = day_for(decision.read_on else decision.day)
  runs.last_where(run => run[0] <= read_on) else runs.first() else []
}

// Most of the sales are reversed a little later, and some of those are then made again.
fn add_round_trips(edit rng: Rng, edit firm: Firm) {
  for _ in 0..rng.below(6) {
    var next = draw_sale(edit rng, firm)
    for _ in 0..=rng.below(4) {
      if next.day > last_day or not firm.accepts(next) { break }
      firm.sales.push(next)
      next = Sale { ..next, seller: next.buyer, buyer: next.seller, day: next.day + rng.below(4) }
    }
  }
}

// Some were saved before decisions kept the day that was being read, or the start of their tie.
fn draw_decisions(edit rng: Rng, firm: Firm) -> List<Decision> {
  var drawn = List<Decision>()
  for day, found in calendar_of(register_for(firm)) {
    for facts in facts_of(found) {
      if rng.chance(0.7) { continue }
      drawn.push(Decision {
        facts,
        ruling: :consent,
        lawyer: "Lawyer {drawn.size}",
        note: "",
        day: date_of(rng.below(last_day + 1)),
        read_on: if rng.chance(0.25) { none } else { date_of(day) },
        since: if rng.chance(0.5) { none } else { date_of(rng.below(day + 1)) },
      })
    }
  }

  rng.sample(drawn, drawn.size)
}

// Sales are recorded and struck out after the decisions, so the runs may have moved.
fn draw_decided(edit rng: Rng) -> Register {
  var firm = draw_firm(edit rng)
  var as_decided = copy firm
  add_round_trips(edit rng, edit as_decided)
  if rng.chance(0.7) { firm = copy as_decided }
  add_round_trips(edit rng, edit firm)

  var register = register_for(firm)
  for decision in draw_decisions(edit rng, as_decided) { register.decide(decision) }

  register
}

test "each finding has the latest decision whose one run includes its day" (seed: u64) {
  var rng = random.new(seed)
  register = draw_decided(edit rng)
  calendar = calendar_of(register)
  for day, found in calendar {
    covering = register.decisions.filter(it => model_days(it, calendar).has(day))
    expect with_decisions(register, Directory(register), found)
      == found.map(finding => (finding, covering.last_where(it => fits(it, finding))))
  }
}

test "no decision shows on both sides of a day on which its pair wasn't tied" (seed: u64) {
  var rng = random.new(seed)
  register = draw_decided(edit rng)
  var shown = List<Decision>(), ended = List<Decision>()
  for found in calendar_of(register) {
    pairs = facts_of(found).map(it => (it.client, it.opponent))
    ended += shown.filter(it => not pairs.has((it.facts.client, it.facts.opponent)))
    today = with_decisions(register, Directory(register), found).filter_map(it => it.1)
    expect today.filter(it => ended.has(it)).map(it => it.lawyer) == []
    shown += today
  }
}

test "no one change of a deal puts a decision on days of an earlier, separate run" (seed: u64) {
  var rng = random.new(seed)
  var firm = draw_firm(edit rng)
  add_round_trips(edit rng, edit firm)
  undecided = register_for(firm)
  (directory, was) = (Directory(undecided), calendar_of(undecided))
  var before = copy undecided
  for it in draw_decisions(edit rng, firm).filter(it => it.read_on is not none) {
    record(edit before, undecided, directory, it)
  }

  for row in firm.sales {
    (company, transfer) = (deal_for(row).company, deal_for(row).transfers[0])
    deal = RecordedDeal { company, buyer: transfer.buyer, day: transfer.day }
    var after = copy before
    {
      if rng.chance(0.3) {
        after.strike(company, transfer)
      } else {
        after.redate(before.companies[company].ledger, deal, date_of(rng.below(last_day)))
      }
    } catch _ {
      continue
    }

    follow(edit after, before, directory)
    now = calendar_of(after)
    for at, decision in before.decisions {
      (own, covered) = (model_days(decision, was), model_days(after.decisions[at], now))
      expect own == model_days(Decision { ..decision, since: none }, was)
      earlier = covered.filter(day => day < own[0] and was[day].any(it => fits(decision, it)))
      expect earlier.is_empty() or covered.any(day => own.has(day) or day == last_day)
    }
  }
}

fn consent_on(register: Register, day: Str) -> Decision {
  consent_to(clashes_among(findings_on(register, Directory(register), date(day)))[0], date(day))
}

// As a decision was saved before it kept the start of its tie.
fn decide(edit register: Register, day: Str) { register.decide(consent_on(register, day)) }

// Whether the first finding on each day has a decision.
fn are_decided(register: Register, days: [Str]) -> List<Bool> {
  directory = Directory(register)
  found = days.map(day => findings_on(register, directory, date(day))[0])
  with_decisions(register, directory, found).map(it => it.1 is not none)
}

fn sell_and_buy_back(edit register: Register, holder: Str, company: Str) {
  register.record(sale(register, "2023-01-01", holder, "independent", 60, company))
  buy(edit register, holder, 60, company, day: "2023-01-02")
}

test "a run may begin when the look-back on another matter ends" {
  var register = register_of(["Alder", "Birch", "Cedar"])
  buy(edit register, "Alder", 60, "Birch")
  register.save_matter(none, dispute(register, "Alder", "Birch"))
  register.save_matter(none, Matter {
    ..dispute(register, "Alder", "Cedar"),
    closed: date("2020-06-01"),
  })

  decide(edit register, "2022-09-01")
  sell_and_buy_back(edit register, "Alder", "Birch")
  expect are_decided(register, ["2022-05-31", "2022-06-01", "2022-12-31", "2023-01-02"])
    == [false, true, true, false]
}

test "a tie between the parties' lookalikes that ends for a day needs a new decision" {
  var register = register_of(["Alder", "Birch", "Alder Inc", "Birch Inc"])
  buy(edit register, "Alder Inc", 60, "Birch Inc")
  register.save_matter(none, dispute(register, "Alder", "Birch"))
  decide(edit register, "2022-09-01")
  sell_and_buy_back(edit register, "Alder Inc", "Birch Inc")
  expect are_decided(register, ["2022-12-31", "2023-01-02"]) == [true, false]
}

// Alder holds 60% of its opponent Birch until 2023, and again from the next day.
fn two_ties() -> Register {
  var register = register_of(["Alder", "Birch", "Cedar"])
  buy(edit register, "Alder", 60, "Birch")
  register.save_matter(none, dispute(register, "Alder", "Birch"))
  sell_and_buy_back(edit register, "Alder", "Birch")
  register
}

fn record_consent(edit register: Register, seen: Register, day: Str) {
  record(edit register, seen, Directory(seen), consent_on(seen, day))
}

fn follow_from(edit register: Register, before: Register) {
  follow(edit register, before, Directory(before))
}

fn put_off_second_tie(edit register: Register) {
  before = copy register
  move_deal(edit register, purchase(register, "Alder", "Birch", "2023-01-02"), "2024-01-01")
  follow_from(edit register, before)
}

test "a decision keeps to its tie if another tab put that off while its form was open" {
  var register = two_ties()
  put_off_second_tie(edit register)
  record_consent(edit register, two_ties(), "2023-06-01")
  expect are_decided(register, ["2022-12-31", "2024-01-01"]) == [false, true]
}

test "a decision that was saved without the start of its tie may still move to an earlier one" {
  var register = two_ties()
  decide(edit register, "2023-06-01")
  put_off_second_tie(edit register)
  expect are_decided(register, ["2022-12-31", "2024-01-01"]) == [true, false]
}

test "a decision doesn't move to an earlier tie that a correction gives the same path" {
  var register = two_ties()
  extra = [
    sale(register, "2023-01-01", "Alder", "independent", 1, "Birch"),
    sale(register, "2010-01-01", "independent", "Alder", 1, "Birch"),
  ]
  for deal in reverse extra { register.record(deal) }

  record_consent(edit register, copy register, "2023-06-01")
  put_off_second_tie(edit register)
  for deal in extra {
    before = copy register
    register.strike(deal.company, deal.transfers[0])
    follow_from(edit register, before)
  }

  expect are_decided(register, ["2022-12-31", "2024-01-01"]) == [false, true]
}

test "a decision follows a tie that a matter's dates move" {
  var register = register_of(["Alder", "Birch"])
  buy(edit register, "Alder", 60, "Birch")
  register.save_matter(none, dispute(register, "Alder", "Birch"))
  record_consent(edit register, copy register, "2023-06-01")
  for (opened, closed) in [("2018-01-01", "2021-01-01"), ("2018-01-01", "2019-01-01")] {
    before = copy register
    id = before.matters.keys()[0]
    matter = before.matters[id]
    register.save_matter(
      SeenMatter { id, matter },
      Matter { ..matter, opened: date(opened), closed: date(closed) },
    )
    follow_from(edit register, before)
    expect are_decided(register, ["2018-01-01"]) == [true]
  }
}
