// Compares the findings with a slow and plain model of its own. What it adds to every_check_model
// is that any two companies may have similar names: parties, owners or companies in between.
import ./directory { Directory }
import ./findings { Finding }
import ./helpers { add_former_name, briefly, date, dispute, register_of, sale }
import ./impact { Impact, Trial }
import ./intake { Proposal, check_matter }
import ./outline
import ./percent { Percent }
import ./register { Deal, Register }
import ./screening { screen }
import ./snapshot { Snapshot }

// The firm acts for Alder against Birch, and for Cedar against Damson.
const names: [Str; 7] = ["Elm", "Alder", "Hazel", "Birch", "Rowan", "Cedar", "Damson"]
const companies = [0, 1, 2, 3, 4, 5, 6]
const clients = [1, 5]
const opponents = [3, 6]
const day = "2025-01-01"

// The two companies of a pair each get one of these as a former name.
const spellings: [(Str, Str); 3] = [
  ("Walnut LP", "Walnut L.P."), ("Poplar", "Poplarr"), ("Quince Group", "Quince Holdings"),
]

type Few = Int where 0 <= it <= 6
type Tenths = Int where 1 <= it <= 6
data Holding { holder: Few, company: Few, tenths: Tenths }
data Alike { a: Few, b: Few } where a != b

data World { holdings: List<Holding>, alike: List<Alike>, is_strict: Bool }
  where holdings.size <= 10 and 1 <= alike.size <= 3

type Closeness = apart | stake | family

fn World.control(self) -> Int {
  if @is_strict { 30 } else { 50 }
}

// A holding is left out if it would take a company over 100%.
fn World.accepted(self) -> List<Holding> {
  var kept = List<Holding>()
  for next in @holdings {
    sold = kept.filter(it => it.company == next.company).sum(it => it.tenths)
    if next.holder != next.company and sold + next.tenths <= 10 { kept.push(next) }
  }

  kept
}

fn World.held(self, holders: [Int], company: Int) -> Int {
  10 * @accepted()
    .filter(it => it.company == company and holders.has(it.holder))
    .sum(it => it.tenths)
}

// Control of either of the records that are taken as `one` reaches the other.
fn World.controlled(self, head: Int, one: [Int]) -> List<Int> {
  var found: List<Int> = [head]
  loop {
    more = companies.filter(
      it => found.has(it)
        or @held(found, it) > @control()
        or (one.has(it) and one.any(record => found.has(record)))
    )
    if more.size == found.size { return found }
    found = more
  }
}

fn World.closeness(self, a: Int, b: Int, one: [Int]) -> Closeness {
  groups = companies.map(head => @controlled(head, one))
  if groups.any(it => it.has(a) and it.has(b)) { return :family }
  for (from, to) in [(a, b), (b, a)] {
    for group in groups.filter(it => it.has(from)) {
      if companies.any(it => @held(group, it) >= 20 and groups[it].has(to)) { return :stake }
    }
  }

  :apart
}

// A company, and those with names like its own.
fn World.namesakes(self, company: Int) -> List<Int> {
  companies.filter(
    other => other == company
      or @alike.any(it => (it.a, it.b) == (company, other) or (it.b, it.a) == (company, other))
  )
}

// Each party may be any of its namesakes, while any one pair is taken as one company.
fn World.closest(self, client: Int, opponent: Int) -> Closeness {
  var found = List<Closeness>()
  for ours in @namesakes(client) {
    for theirs in @namesakes(opponent) {
      found += @alike.map(it => @closeness(ours, theirs, [it.a, it.b]))
    }
  }

  found.max_by(it => Int(it)) else panic("every world has a pair")
}

fn World.finding(self, client: Int, opponent: Int) -> Text? {
  if @closest(client, opponent) == :apart { return none }
  level = if @closeness(client, opponent, []) == :family { "conflict" } else { "review" }
  "{level} {names[client]}/{names[opponent]}"
}

fn World.findings(self, ours: [Int], theirs: [Int]) -> List<Text> {
  ours.flat_map(client => theirs.filter_map(opponent => @finding(client, opponent)))
}

fn deal_for(register: Register, it: Holding) -> Deal {
  share = Percent.units(it.tenths * 1000)
  sale(register, day, "independent", names[it.holder], share, names[it.company])
}

fn World.without_similar_names(self) -> Register {
  var register = register_of(names)
  register.policy.control = Percent.units(@control() * 100)
  register.save_matter(none, dispute(register, "Alder", "Birch"))
  register.save_matter(none, dispute(register, "Cedar", "Damson"))
  for it in @accepted() { register.record(deal_for(register, it)) }

  register
}

fn World.register(self) -> Register {
  var register = @without_similar_names()
  for at, pair in @alike {
    for (company, name) in [(pair.a, spellings[at].0), (pair.b, spellings[at].1)] {
      add_former_name(edit register, company + 1, name)
    }
  }

  register
}

fn snapshot_of(register: Register) -> Snapshot {
  Snapshot(register, Directory(register), date(day))
}

fn clashes(register: Register, found: [Finding]) -> List<Text> {
  found.filter(it => it.issue is :clash(_)).map(it => briefly(register, it)).sorted()
}

test "each pair that a guess would tie is listed once, and only a recorded tie is a conflict" (
  world: World,
) {
  register = world.register()
  expect clashes(register, screen(snapshot_of(register)))
    == world.findings(clients, opponents).sorted()
}

test "a proposed matter lists each pair that a guess would tie" (
  world: World,
  client: Few,
  opponent: Few,
) {
  register = world.register()
  proposal = Proposal { clients: [names[client]], opponents: [names[opponent]] }
  expected = world.findings([client], [opponent])
    + world.findings([client], opponents)
    + world.findings(clients, [opponent])
  found = clashes(register, check_matter(register, Directory(register), proposal, date(day)))

  // A party that the firm already has may be listed for its own matters as well as for this one.
  for pair in expected + found {
    expect 1 <= found.count(it => it == pair) <= expected.count(it => it == pair)
  }
}

test "a deal raises each pair that it may bring closer" (world: World) {
  holdings = world.accepted()
  last = holdings.last() else return
  earlier = World { ..world, holdings: holdings[..holdings.size - 1] }
  before = earlier.register()
  trial = Trial(before, deal_for(before, last))
  raised = clashes(before, Impact(before, Directory(before), trial).raised)

  expect raised.all(it => world.findings(clients, opponents).has(it))
  for client in clients {
    for opponent in opponents {
      if Int(world.closest(client, opponent)) > Int(earlier.closest(client, opponent)) {
        expect raised.count(it => it == world.finding(client, opponent)) == 1
      }
    }
  }
}

test "a path names a guess exactly when one of its steps needs it" (world: World) {
  for finding in screen(snapshot_of(world.register())) {
    :clash(clash) = finding.issue else continue
    for path in [clash.path, clash.closer else clash.path] {
      expect (path.guess is not none)
        == (path.first + path.second).any(it => it.is_guess() or not it.guessed.is_empty())
    }
  }
}

fn nesting(register: Register) -> List<outline.Line> {
  outline.lines(register, snapshot_of(register), [])
}

test "similar names don't change the stakes or the control in the outline" (world: World) {
  expect nesting(world.register()) == nesting(world.without_similar_names())
}
