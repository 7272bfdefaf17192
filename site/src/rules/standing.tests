// Compares the decisions that stand with a plain model, which screens every day and lists the runs.
import random { Rng }
import ./drawn_firm { date_of, day_for, draw_firm, draw_sale, register_for }
import ./helpers { buy, date, dispute, register_of, sale }
import ./matter { Matter }
import ./plain_firm { Firm, Sale, last_day }

// Each day's findings.
fn calendar_of(register: Register) -> List<List<Finding>> {
  directory = Directory(register)
  List.filled_by(last_day + 1, day => findings_on(register, directory, date_of(day)))
}

fn facts_of(found: [Finding]) -> List<Facts> {
  found.filter_map(it => if it.issue is :clash(clash) { some(Facts(clash)) } else { none })
}

fn fits(decision: Decision, finding: Finding) -> Bool {
  facts_of([finding]).any(it => decision.applies_to(it))
}

fn model_days(decision: Decision, calendar: [List<Finding>]) -> List<Int> {
  var runs = List<List<Int>>()
  for day, found in calendar {
    if not found.any(it => fits(decision, it)) { continue }
    if runs.last()?.last() != day - 1 { runs.push([]) }
    runs[runs.size - 1].push(day)
  }

  read_on = day_for(decision.read_on else decision.day)
  runs.last_where(run => run[0] <= read_on) else runs.first() else []
}

// Most of the sales are reversed a little later, and some of those are then made again.
fn add_round_trips(edit rng: Rng, edit firm: Firm) {
  for _ in 0..rng.below(6) {
    var next = draw_sale(edit rng, firm)
    for _ in 0..=rng.below(4) {
      if next.day > last_day or not firm.accepts(next) { break }
      firm.sales.push(next)
      next = Sale { ..next, seller: next.buyer, buyer: next.seller, day: next.day + rng.below(4) }
    }
  }
}

// A quarter of them were saved before decisions kept the day that was being read.
fn draw_decisions(edit rng: Rng, firm: Firm) -> List<Decision> {
  var drawn = List<Decision>()
  for day, found in calendar_of(register_for(firm)) {
    for facts in facts_of(found) {
      if rng.chance(0.7) { continue }
      drawn.push(Decision {
        facts,
        ruling: :consent,
        lawyer: "Lawyer {drawn.size}",
        note: "",
        day: date_of(rng.below(last_day + 1)),
        read_on: if rng.chance(0.25) { none } else { date_of(day) },
      })
    }
  }

  rng.sample(drawn, drawn.size)
}

// Sales are recorded and struck out after the decisions, so the runs may have moved.
fn draw_decided(edit rng: Rng) -> Register {
  var firm = draw_firm(edit rng)
  var as_decided = copy firm
  add_round_trips(edit rng, edit as_decided)
  if rng.chance(0.7) { firm = copy as_decided }
  add_round_trips(edit rng, edit firm)

  var register = register_for(firm)
  for decision in draw_decisions(edit rng, as_decided) { register.decide(decision) }

  register
}

test "each finding has the latest decision whose one run includes its day" (seed: u64) {
  var rng = random.new(seed)
  register = draw_decided(edit rng)
  calendar = calendar_of(register)
  for day, found in calendar {
    covering = register.decisions.filter(it => model_days(it, calendar).has(day))
    expect with_decisions(register, Directory(register), found)
      == found.map(finding => (finding, covering.last_where(it => fits(it, finding))))
  }
}

test "no decision shows on both sides of a day on which its pair wasn't tied" (seed: u64) {
  var rng = random.new(seed)
  register = draw_decided(edit rng)
  var shown = List<Decision>(), ended = List<Decision>()
  for found in calendar_of(register) {
    pairs = facts_of(found).map(it => (it.client, it.opponent))
    ended += shown.filter(it => not pairs.has((it.facts.client, it.facts.opponent)))
    today = with_decisions(register, Directory(register), found).filter_map(it => it.1)
    expect today.filter(it => ended.has(it)).map(it => it.lawyer) == []
    shown += today
  }
}

fn decide(edit register: Register, day: Str) {
  facts = facts_of(findings_on(register, Directory(register), date(day)))[0]
  register.decide(Decision {
    facts,
    ruling: :consent,
    lawyer: "I. Okafor",
    note: "",
    day: date(day),
  })
}

// Whether the first finding on each day has a decision.
fn are_decided(register: Register, days: [Str]) -> List<Bool> {
  directory = Directory(register)
  found = days.map(day => findings_on(register, directory, date(day))[0])
  with_decisions(register, directory, found).map(it => it.1 is not none)
}

fn sell_and_buy_back(edit register: Register, holder: Str, company: Str) {
  register.record(sale(register, "2023-01-01", holder, "independent", 60, company))
  buy(edit register, holder, 60, company, day: "2023-01-02")
}

test "a run may begin when the look-back on another matter ends" {
  var register = register_of(["Alder", "Birch", "Cedar"])
  buy(edit register, "Alder", 60, "Birch")
  register.save_matter(none, dispute(register, "Alder", "Birch"))
  register.save_matter(none, Matter {
    ..dispute(register, "Alder", "Cedar"),
    closed: date("2020-06-01"),
  })

  decide(edit register, "2022-09-01")
  sell_and_buy_back(edit register, "Alder", "Birch")
  expect are_decided(register, ["2022-05-31", "2022-06-01", "2022-12-31", "2023-01-02"])
    == [false, true, true, false]
}

test "a tie between the parties' lookalikes that ends for a day needs a new decision" {
  var register = register_of(["Alder", "Birch", "Alder Inc", "Birch Inc"])
  buy(edit register, "Alder Inc", 60, "Birch Inc")
  register.save_matter(none, dispute(register, "Alder", "Birch"))
  decide(edit register, "2022-09-01")
  sell_and_buy_back(edit register, "Alder Inc", "Birch Inc")
  expect are_decided(register, ["2022-12-31", "2023-01-02"]) == [true, false]
}
