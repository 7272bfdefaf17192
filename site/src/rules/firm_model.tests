// Compares each kind of check with plain_firm's model, on every day, whether or not it's eventful.
import random
import ./directory { Directory }
import ./drawn_firm { company_for, date_of, deal_for, draw_firm, draw_sale, names, register_for }
import ./findings { Finding }
import ./plain_firm { Position, last_day }
import ./register { Register }
import ./screening { screen }
import ./snapshot { Snapshot }

fn described(finding: Finding) -> Text {
  match finding.issue {
    :clash(it) => pair(it.is_conflict(), it.client.name, it.opponent.name)
    :gap(it) => gap(it.party, it.untraced.map(((id, share)) => (company_for(id), share.units)))
    :doubtful_name(typed, _) | :unlisted(typed) => "doubtful {typed}"
  }
}

fn pair(is_conflict: Bool, client: Str, opponent: Str) -> Text {
  "{if is_conflict { "conflict" } else { "review" }} {client}/{opponent}"
}

fn gap(party: Str, parts: [(Int, Int)]) -> Text {
  "untraced above {party}: {parts.sorted().map(it => "{it.1} of {names[it.0]}").join(", ")}"
}

// `current` are those of the clients that aren't past ones.
fn model_pairs(now: Position, clients: [Int], current: [Int], opponents: [Int]) -> List<Text> {
  var found = List<Text>()
  for client in clients {
    for opponent in opponents {
      if now.closest(client, opponent) == :apart { continue }
      is_conflict = current.has(client) and now.are_family(client, opponent)
      found.push(pair(is_conflict, names[client], names[opponent]))
    }
  }

  found
}

fn model_gaps(now: Position, parties: [Int]) -> List<Text> {
  incomplete = Set.of(parties).keys().filter(it => not now.untraced_above(it).is_empty())
  incomplete.map(it => gap(names[it], now.untraced_above(it)))
}

fn against_clients(now: Position, opponents: [Int]) -> List<Text> {
  model_pairs(now, now.clients(), now.clients().filter(it => now.is_current(it)), opponents)
}

fn model_findings(now: Position) -> List<Text> {
  against_clients(now, now.opponents()) + model_gaps(now, now.clients() + now.opponents())
}

test "a sale is recorded exactly when the model accepts it" (seed: u64) {
  var rng = random.new(seed)
  firm = draw_firm(edit rng)
  sale = draw_sale(edit rng, firm)
  var register = register_for(firm)
  register.record(deal_for(sale)) catch _ {}
  expect (register != register_for(firm)) == firm.accepts(sale)
}

test "the Conflicts tab has the model's findings on every day" (seed: u64) {
  var rng = random.new(seed)
  firm = draw_firm(edit rng)
  register = register_for(firm)
  directory = Directory(register)
  for day in 0..=last_day {
    found = screen(Snapshot(register, directory, date_of(day)))
    expect found.map(described).sorted() == model_findings(firm.on(day)).sorted()
  }
}
