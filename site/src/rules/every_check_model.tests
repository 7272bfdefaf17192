// Compares each kind of check with plain_firm's model, on every day, whether or not it's eventful.
import random { Rng }
import ./backup
import ./directory { Directory }
import ./drawn_firm {
  company_for, date_of, day_for, deal_for, draw_firm, draw_sale, id_for, names, register_for,
}
import ./findings { Finding, Verdict, verdict }
import ./impact { Impact, Trial }
import ./intake { Proposal, check_matter }
import ./ledger { CompanyId }
import ./merge_impact
import ./outline
import ./paths { OwnershipPath, Step }
import ./plain_firm { Firm, Position, Sale, companies, last_day }
import ./redate_impact
import ./register { Merge, RecordedDeal, Register }
import ./screening { findings_on, screen }
import ./snapshot { Snapshot }

fn described(finding: Finding) -> Text {
  match finding.issue {
    :clash(it) => pair(it.is_conflict(), it.client.name, it.opponent.name)
    :gap(it) => gap(it.party, it.untraced.map(((id, share)) => (company_for(id), share.units)))
    :doubtful_name(typed, _) | :unlisted(typed) => "doubtful {typed}"
  }
}

fn pair(is_conflict: Bool, client: Str, opponent: Str) -> Text {
  "{if is_conflict { "conflict" } else { "review" }} {client}/{opponent}"
}

fn gap(party: Str, parts: [(Int, Int)]) -> Text {
  "untraced above {party}: {parts.sorted().map(it => "{it.1} of {names[it.0]}").join(", ")}"
}

// `current` are those of the clients that aren't past ones.
fn model_pairs(now: Position, clients: [Int], current: [Int], opponents: [Int]) -> List<Text> {
  var found = List<Text>()
  for client in clients {
    for opponent in opponents {
      if now.closest(client, opponent) == :apart { continue }
      is_conflict = current.has(client) and now.are_family(client, opponent)
      found.push(pair(is_conflict, names[client], names[opponent]))
    }
  }

  found
}

fn model_gaps(now: Position, parties: [Int]) -> List<Text> {
  incomplete = Set.of(parties).keys().filter(it => not now.untraced_above(it).is_empty())
  incomplete.map(it => gap(names[it], now.untraced_above(it)))
}

fn against_clients(now: Position, opponents: [Int]) -> List<Text> {
  model_pairs(now, now.clients(), now.clients().filter(it => now.is_current(it)), opponents)
}

fn model_findings(now: Position) -> List<Text> {
  against_clients(now, now.opponents()) + model_gaps(now, now.clients() + now.opponents())
}

test "a sale is recorded exactly when the model accepts it" (seed: u64) {
  var rng = random.new(seed)
  firm = draw_firm(edit rng)
  sale = draw_sale(edit rng, firm)
  var register = register_for(firm)
  register.record(deal_for(sale)) catch _ {}
  expect (register != register_for(firm)) == firm.accepts(sale)
}

test "the Conflicts tab has the model's findings on every day" (seed: u64) {
  var rng = random.new(seed)
  firm = draw_firm(edit rng)
  register = register_for(firm)
  directory = Directory(register)
  for day in 0..=last_day {
    found = screen(Snapshot(register, directory, date_of(day)))
    expect found.map(described).sorted() == model_findings(firm.on(day)).sorted()
  }
}

fn model_verdict(found: [Text]) -> Verdict {
  if found.any(it => it.starts_with("conflict")) { return :conflict }
  if found.is_empty() { :clear } else { :review }
}

test "the outline marks each company as the model does" (seed: u64) {
  var rng = random.new(seed)
  firm = draw_firm(edit rng)
  model = firm.on(rng.below(last_day + 1))
  register = register_for(firm)
  now = Snapshot(register, Directory(register), date_of(model.day))
  for line in outline.lines(register, now, screen(now)) {
    company = company_for(line.company)
    expect line.is_client == model.is_current(company)
    expect line.is_past_client == (model.clients().has(company) and not model.is_current(company))
    expect line.is_opponent == model.opponents().has(company)
    expect line.is_incomplete == not model.untraced_above(company).is_empty()
    pairs = against_clients(model, model.opponents()).filter(it => it.contains(line.name))
    expect line.clash == model_verdict(pairs)
  }
}

// Says whom a finding is about, and leaves out how serious it is.
fn subject(finding: Str) -> Text { finding.cut(':').0.cut(' ').1 else finding }

// `expected` has each of the model's findings, with the first day that it applies. A point for
// review needn't be listed if one about the same parties is, from that day or earlier.
fn expect_listed(found: [Finding], expected: Map<Text, Int>) {
  for finding, day in expected {
    if finding.starts_with("conflict") {
      expect found.filter(it => described(it) == finding).map(it => it.day) == [date_of(day)]
    } else {
      expect found.any(it => subject(described(it)) == subject(finding) and it.day <= date_of(day))
    }
  }
}

fn model_proposal(now: Position, ours: [Int], theirs: [Int]) -> List<Text> {
  others = now.opponents() + if theirs.is_empty() { [] } else { now.clients() }
  doubtful = (ours + theirs).filter(it => now.firm.namesakes(it).size > 1)
  model_pairs(now, ours, ours, theirs + now.opponents())
    + against_clients(now, theirs)
    + model_gaps(now, ours + theirs + others)
    + doubtful.map(it => "doubtful {names[it]}")
}

test "a proposed matter has the model's findings for every day from its first" (seed: u64) {
  var rng = random.new(seed)
  firm = draw_firm(edit rng)
  ours = rng.sample(companies, if rng.chance(0.75) { 1 } else { 2 })
  theirs = rng.sample(companies, if rng.chance(0.75) { 1 } else { 2 * rng.below(2) })
  start = rng.below(last_day)

  var expected = Map<Text, Int>()
  for day in start..=last_day {
    for it in model_proposal(firm.on(day), ours, theirs) { _ = expected.get_or_insert(it, day) }
  }

  register = register_for(firm)
  proposal = Proposal { clients: ours.map(it => names[it]), opponents: theirs.map(it => names[it]) }
  found = check_matter(register, Directory(register), proposal, date_of(start))
  expect verdict(found) == model_verdict(expected.keys())
  expect found.all(it => expected.has(described(it)))
  expect_listed(found, expected)
}

fn impact_of(firm: Firm, sale: Sale) -> Impact {
  before = register_for(firm)
  Impact(before, Directory(before), Trial(before, deal_for(sale)))
}

// The pairs that are newly in conflict, or may be closer than they'd otherwise be.
fn model_closer(without: Position, now: Position) -> List<Text> {
  var found = List<Text>()
  for client in now.clients() {
    for opponent in now.opponents() {
      is_conflict = now.is_current(client) and now.are_family(client, opponent)
      if (is_conflict and not without.are_family(client, opponent))
          or Int(now.closest(client, opponent)) > Int(without.closest(client, opponent)) {
        found.push(pair(is_conflict, names[client], names[opponent]))
      }
    }
  }

  found
}

test "a deal raises each pair that it brings closer on any day, and each gap" (seed: u64) {
  var rng = random.new(seed)
  firm = draw_firm(edit rng)
  sale = draw_sale(edit rng, firm)
  if not firm.accepts(sale) { return }

  var expected = Map<Text, Int>()
  for day in 0..=last_day {
    now = firm.after(sale).on(day)
    for it in model_closer(firm.on(day), now) { _ = expected.get_or_insert(it, day) }

    if day < sale.day { continue }
    checked = now.clients() + now.opponents() + [sale.company]
    for it in model_gaps(now, checked) { _ = expected.get_or_insert(it, day) }
  }

  impact = impact_of(firm, sale)
  listed = impact.raised + impact.doubts
  expect_listed(listed, expected)
  expect impact.verdict() == model_verdict(listed.map(described))

  // Any other finding is a point for review about a tie that the deal has changed.
  for finding in listed.filter(it => not expected.has(described(it))) {
    day = day_for(finding.day)
    now = firm.after(sale).on(day)
    expect not finding.is_conflict() and model_findings(now).has(described(finding))
    expect (now.recorded, now.guessed) != (firm.on(day).recorded, firm.on(day).guessed)
  }

  // Nothing is listed twice.
  for at, finding in listed { expect not listed[..at].any(it => it.issue == finding.issue) }
}

test "a deal ends just the conflicts and the points that are gone on its day" (seed: u64) {
  var rng = random.new(seed)
  firm = draw_firm(edit rng)
  sale = draw_sale(edit rng, firm)
  if not firm.accepts(sale) { return }

  left = model_findings(firm.after(sale).on(sale.day))
  gone = model_findings(firm.on(sale.day)).filter(it => not left.has(it))

  // A conflict ends even if it leaves a point, but a point only ends if nothing is left of it.
  ended = gone.filter(it => it.starts_with("conflict") or not left.map(subject).has(subject(it)))
  expect impact_of(firm, sale).ended.map(described).sorted() == ended.sorted()
}

// Returns none if the merge is refused.
fn merged(before: Register, kept: Int, other: Int) -> Register? {
  var register = copy before
  register.merge(before, Merge { kept: id_for(kept), other: id_for(other) }, date_of(0)) catch _ {
    expect register == before
    return none
  }

  register
}

test "two records are merged exactly when the model allows it" (seed: u64) {
  var rng = random.new(seed)
  firm = draw_firm(edit rng)
  [kept, other] = rng.sample(companies, 2) else panic("there are two")
  expect (merged(register_for(firm), kept, other) is not none) == firm.may_merge(kept, other)
}

// One of the merges that the model allows.
fn draw_merge(edit rng: Rng, firm: Firm) -> (Int, Int)? {
  all = companies.flat_map(kept => companies.map(other => (kept, other)))
  rng.sample(all, all.size)
    .first_where(((kept, other)) => kept != other and firm.may_merge(kept, other))
}

test "a merge leaves the model's findings, and lists the conflicts that it raises" (seed: u64) {
  var rng = random.new(seed)
  firm = draw_firm(edit rng)
  (kept, other) = draw_merge(edit rng, firm) else return
  before = register_for(firm)
  after = merged(before, kept, other) else panic("the model allows it")
  expect backup.read(backup.write(after)) == after
  (directory, start) = (Directory(after), rng.below(last_day))

  var expected = Map<Text, Int>()
  for day in 0..=last_day {
    found = model_findings(firm.merged(kept, other).on(day))
    expect findings_on(after, directory, date_of(day)).map(described).sorted() == found.sorted()

    // No conflict is lost.
    known = model_findings(firm.on(day))
      .filter(it => it.starts_with("conflict"))
      .map(it => it.replace(names[other], names[kept]))
    expect known.all(it => found.has(it))

    for it in found.filter(it => it.starts_with("conflict") and not known.has(it)) {
      if day >= start { _ = expected.get_or_insert(it, day) }
    }
  }

  merge = Merge { kept: id_for(kept), other: id_for(other) }
  raised = merge_impact.raised(before, Directory(before), merge, after, date_of(start))
  expect raised.map(it => (described(it), day_for(it.day))).sorted()
    == expected.map((it, day) => (it, day)).sorted()
}

fn model_conflicts(firm: Firm, day: Int) -> List<Text> {
  model_findings(firm.on(day)).filter(it => it.starts_with("conflict"))
}

// The parties that are incomplete, and wouldn't otherwise be.
fn model_left_incomplete(without: Position, now: Position) -> List<Text> {
  model_gaps(
    now,
    (now.clients() + now.opponents()).filter(it => without.untraced_above(it).is_empty()),
  )
}

// Few moves raise anything, so each of the firm's deals is tried.
test "a deal moves when the model allows it, and lists the conflicts and gaps that it raises" (
  seed: u64,
) {
  var rng = random.new(seed)
  firm = draw_firm(edit rng)
  before = register_for(firm)
  directory = Directory(before)
  known = List.filled_by(last_day + 1, day => model_conflicts(firm, day))
  for row in firm.sales {
    new_day = rng.below(last_day + 1)
    moved = firm.moved(row, new_day)
    buyer = deal_for(row).transfers[0].buyer
    deal = RecordedDeal { company: id_for(row.company), buyer, day: date_of(row.day) }
    var after = copy before
    after.redate(before.companies[deal.company].ledger, deal, date_of(new_day)) catch _ {
      expect moved.has_short_seller() and after == before
      continue
    }

    expect not moved.has_short_seller()

    var expected = Map<Text, Int>()
    for day in 0..=last_day {
      for it in model_conflicts(moved, day) {
        if not known[day].has(it) { _ = expected.get_or_insert(it, day) }
      }

      for it in model_left_incomplete(firm.on(day), moved.on(day)) {
        if not expected.keys().map(subject).has(subject(it)) { expected[it] = day }
      }
    }

    raised = redate_impact.raised(before, directory, deal, date_of(new_day), after)
    expect raised.map(it => (described(it), day_for(it.day))).sorted()
      == expected.map((it, day) => (it, day)).sorted()
    for finding in raised {
      :clash(clash) = finding.issue else continue
      now = moved.on(day_for(finding.day))
      expect follow(now, clash.path, clash.path.first) == clash.client_as.company
      expect follow(now, clash.path, clash.path.second) == clash.opponent_as.company
    }
  }
}

// Checks each step of a leg, and returns the company that it ends at.
fn follow(now: Position, path: OwnershipPath, steps: [Step]) -> CompanyId {
  one = if path.guess is some(it) { [it.first, it.second].map(company_for) } else { [] }
  var head = company_for(path.head), above = company_for(path.head)
  for at, step in steps {
    company = company_for(step.company)
    members = now.firm.reach(head, one, now.day).controlled
    held = members.map(it => (it, now.firm.held(it, company, now.day))).filter(it => it.1 > 0)
    if step.is_guess() {
      expect [above, company].sorted() == one.sorted()
    } else {
      expect step.stakes.map(it => (it.holder.code(), it.share.units)).sorted()
        == held.map(it => ("{id_for(it.0)}", it.1))
      if step.is_control {
        expect step.share().units > now.firm.control and held.any(it => it.0 == above)
      } else {
        expect at == 0 and now.firm.significant <= step.share().units <= now.firm.control
        head = company
      }
    }

    above = company
  }

  id_for(above)
}

test "each ownership path is made of the model's stakes, and reaches both parties" (seed: u64) {
  var rng = random.new(seed)
  firm = draw_firm(edit rng)
  now = firm.on(rng.below(last_day + 1))
  register = register_for(firm)
  for finding in screen(Snapshot(register, Directory(register), date_of(now.day))) {
    :clash(clash) = finding.issue else continue
    expect follow(now, clash.path, clash.path.first) == clash.client_as.company
    expect follow(now, clash.path, clash.path.second) == clash.opponent_as.company
    closer = clash.closer else continue
    expect clash.client.candidates.map(it => it.company).has(follow(now, closer, closer.first))
    expect clash.opponent.candidates.map(it => it.company).has(follow(now, closer, closer.second))
  }
}
