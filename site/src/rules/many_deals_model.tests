// Compares the conflicts with a slow and plain model of its own. What it adds to every_check_model
// is long lists of deals among a few companies.
import ./directory { Directory }
import ./findings { Finding }
import ./helpers { briefly, date, dispute, register_of, sale }
import ./impact { Impact, Trial }
import ./intake { Proposal, check_matter }
import ./percent { Percent }
import ./register { Deal, Register }
import ./screening { screen }
import ./snapshot { Snapshot }

// The firm acts for Alder against Birch, and for Cedar against Damson.
const holders: [Str; 6] = ["Alder", "Birch", "Cedar", "Damson", "Elm", "independent"]
const companies = [0, 1, 2, 3, 4]
const last_day = 3

type Few = Int where 0 <= it <= 4
type Day = Int where 1 <= it <= last_day
type Tenths = Int where 1 <= it <= 7

// With no `seller`, it's the independent holders who sell.
data Sale { company: Few, seller: Few?, buyer: Few, tenths: Tenths, day: Day }

fn held(sales: [Sale], holder: Int, company: Int, day: Int) -> Int {
  done = sales.filter(it => it.company == company and it.day <= day)
  10 * (
    done.filter(it => it.buyer == holder).sum(it => it.tenths)
      - done.filter(it => it.seller == holder).sum(it => it.tenths)
  )
}

fn combined(sales: [Sale], head: Int, company: Int, day: Int, depth: Int = 3) -> Int {
  owners = companies.filter(it => held(sales, it, company, day) > 0)
  ours = owners.filter(
    it => it == head or (depth > 0 and combined(sales, head, it, day, depth: depth - 1) > 50)
  )
  ours.sum(it => held(sales, it, company, day))
}

fn controls(sales: [Sale], head: Int, company: Int, day: Int) -> Bool {
  head == company or combined(sales, head, company, day) > 50
}

fn model_conflicts(sales: [Sale], day: Int) -> List<Text> {
  var found = List<Text>()
  for (client, opponent) in [(0, 1), (0, 3), (2, 1), (2, 3)] {
    if companies.any(
      it => controls(sales, it, client, day) and controls(sales, it, opponent, day)
    ) {
      found.push("conflict {holders[client]}/{holders[opponent]}")
    }
  }

  found
}

fn deal_for(register: Register, it: Sale) -> Deal {
  share = Percent.units(it.tenths * 1000)
  sale(
    register,
    "2025-01-0{it.day}",
    holders[it.seller else 5],
    holders[it.buyer],
    share,
    holders[it.company],
  )
}

// Returns the register, and those of the sales that it accepted.
fn firm_after(sales: [Sale]) -> (Register, List<Sale>) {
  var register = register_of(holders[..5]), accepted = List<Sale>()
  register.save_matter(none, dispute(register, "Alder", "Birch"))
  register.save_matter(none, dispute(register, "Cedar", "Damson"))
  for it in sales {
    register.record(deal_for(register, it)) catch _ { continue }
    accepted.push(it)
  }

  (register, accepted)
}

fn screened(register: Register, day: Int) -> List<Finding> {
  screen(Snapshot(register, Directory(register), date("2025-01-0{day}")))
}

fn conflicts(register: Register, found: [Finding]) -> List<Text> {
  found.filter(it => it.is_conflict()).map(it => briefly(register, it)).sorted()
}

test "the conflicts on each day are the model's" (sales: List<Sale>, day: Day) {
  (register, accepted) = firm_after(sales)
  expect conflicts(register, screened(register, day)) == model_conflicts(accepted, day)
  expect companies.all(company => companies.sum(it => held(accepted, it, company, day)) <= 100)
}

test "a deal raises each conflict that there wouldn't be without it, once" (sales: List<Sale>) {
  (_, accepted) = firm_after(sales)
  last = accepted.last() else return
  (before, earlier) = firm_after(accepted[..accepted.size - 1])

  var expected = Set<Text>()
  for day in 1..=last_day {
    for it in model_conflicts(accepted, day) {
      if not model_conflicts(earlier, day).has(it) { expected.add(it) }
    }
  }

  trial = Trial(before, deal_for(before, last))
  expect conflicts(before, Impact(before, Directory(before), trial).raised)
    == expected.keys().sorted()
}

test "opening a matter that was clear never adds a finding" (
  sales: List<Sale>,
  client: Few,
  opponent: Few,
  day: Day,
) {
  (register, _) = firm_after(sales)
  proposal = Proposal { clients: [holders[client]], opponents: [holders[opponent]] }
  if not check_matter(register, Directory(register), proposal, date("2025-01-01")).is_empty() {
    return
  }

  var opened = copy register
  opened.save_matter(none, dispute(register, holders[client], holders[opponent]))
  expect screened(opened, day).size == screened(register, day).size
}
