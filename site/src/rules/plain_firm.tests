// A slow and plain model of all that README.md says under "How it decides". It counts in hundredths
// of a percent, has a calendar of its own, and calls none of the rules.

pub const companies: List<Int> = [0, 1, 2, 3, 4, 5]
pub const independent = 6
pub const untraced = 7

// The days are the 14th and the 15th of each month. Nothing happens after day 5, and the longest
// look-back has ended by `last_day`.
pub const days_a_month = 2
pub const last_day = 10

pub data Sale { company: Int, seller: Int, buyer: Int, amount: Int, day: Int }
pub data Case { client: Int, opponents: List<Int>, opened: Int, closed: Int? }

// Independent holders have all of each company before the first sale.
pub data Firm {
  control: Int,
  significant: Int,
  lookback_months: Int,
  alike: List<(Int, Int)>,
  cases: List<Case>,
  sales: List<Sale> = [],
  marked: List<(Int, Int)> = [],
}

pub fn Firm.held(self, holder: Int, company: Int, day: Int) -> Int {
  var amount = if holder == independent { 10_000 } else { 0 }
  for sale in @sales {
    if sale.company != company or sale.day > day { continue }
    if sale.buyer == holder { amount += sale.amount }
    if sale.seller == holder { amount -= sale.amount }
  }

  amount
}

pub fn Firm.after(self, sale: Sale) -> Firm { Firm { ..self, sales: @sales + [sale] } }

pub fn Firm.accepts(self, sale: Sale) -> Bool {
  for day in sale.day..=last_day {
    if @held(sale.seller, sale.company, day) < sale.amount { return false }
  }

  sale.buyer != sale.company and sale.buyer != sale.seller
}

// The sales of that company to that buyer on that day are one deal.
pub fn Firm.moved(self, row: Sale, day: Int) -> Firm {
  var firm = self
  for edit sale in firm.sales {
    if (sale.company, sale.buyer, sale.day) == (row.company, row.buyer, row.day) { sale.day = day }
  }

  firm
}

pub fn Firm.has_short_seller(self) -> Bool {
  for day in 0..=last_day {
    if @sales.any(it => @held(it.seller, it.company, day) < 0) { return true }
  }

  false
}

pub fn Firm.unsettled(self) -> List<(Int, Int)> {
  @alike.filter(((a, b)) => not @marked.has((a, b)) and not @marked.has((b, a)))
}

// A company, and those with names like its own that aren't marked as different.
pub fn Firm.namesakes(self, company: Int) -> List<Int> {
  pairs = @unsettled()
  companies.filter(it => it == company or pairs.has((it, company)) or pairs.has((company, it)))
}

// Taking each of these pairs as one company leaves every marked pair as two.
pub fn Firm.allows(self, same: [(Int, Int)]) -> Bool {
  var taken_as = companies
  for (a, b) in same {
    taken_as = taken_as.map(it => if it == taken_as[a] { taken_as[b] } else { it })
  }

  @marked.all(((a, b)) => taken_as[a] != taken_as[b])
}

pub fn Firm.may_merge(self, kept: Int, other: Int) -> Bool {
  for (a, b) in [(kept, other), (other, kept)] {
    if @marked.has((a, b))
        or @sales.any(it => it.company == a and it.buyer == b)
        or @cases.any(it => it.client == a and it.opponents.has(b)) {
      return false
    }
  }

  for day in 0..=last_day {
    if companies.any(it => @held(it, other, day) > @held(it, kept, day)) { return false }
  }

  true
}

fn swapped(company: Int, other: Int, kept: Int) -> Int {
  if company == other { kept } else { company }
}

// The other is left with no deals, matters or names. The kept one has new names, so no marks.
pub fn Firm.merged(self, kept: Int, other: Int) -> Firm {
  Firm {
    ..self,
    alike: @alike
      .map(((a, b)) => (swapped(a, other, kept), swapped(b, other, kept)))
      .filter(((a, b)) => a != b),
    marked: @marked.filter(((a, b)) => not [a, b].has(kept) and not [a, b].has(other)),
    cases: @cases.map(it => Case {
      ..it,
      client: swapped(it.client, other, kept),
      opponents: it.opponents.map(party => swapped(party, other, kept)),
    }),
    sales: @sales.filter(it => it.company != other).map(it => Sale {
      ..it,
      seller: swapped(it.seller, other, kept),
      buyer: swapped(it.buyer, other, kept),
    }),
  }
}

// What one company controls, and what it has a significant stake in.
pub data Reach { controlled: List<Int>, staked: List<Int> }

// Control of either of the records that are taken as `one` reaches the other.
pub fn Firm.reach(self, head: Int, one: [Int], day: Int) -> Reach {
  var controlled: List<Int> = [head]
  loop {
    held = companies.map(company => controlled.sum(it => @held(it, company, day)))
    more = companies.filter(
      it => controlled.has(it)
        or held[it] > @control
        or (one.has(it) and one.any(record => controlled.has(record)))
    )
    if more.size == controlled.size {
      return Reach { controlled, staked: companies.filter(it => held[it] >= @significant) }
    }

    controlled = more
  }
}

// The firm on one day, with each company's reach as recorded, and under each guess.
pub data Position { firm: Firm, day: Int, recorded: List<Reach>, guessed: List<List<Reach>> }

pub fn Firm.on(self, day: Int) -> Position {
  Position {
    firm: self,
    day,
    recorded: companies.map(head => @reach(head, [], day)),
    guessed: @unsettled().map(((a, b)) => companies.map(head => @reach(head, [a, b], day))),
  }
}

// The cases that have opened, and had yet to close this many months ago.
fn Position.cases_within(self, months: Int) -> List<Case> {
  @firm.cases.filter(
    it => it.opened <= @day and (it.closed else last_day + 1) > @day - months * days_a_month
  )
}

pub fn Position.clients(self) -> List<Int> {
  companies.filter(company => @cases_within(@firm.lookback_months).any(it => it.client == company))
}

pub fn Position.is_current(self, client: Int) -> Bool {
  @cases_within(0).any(it => it.client == client)
}

pub fn Position.opponents(self) -> List<Int> {
  companies.filter(company => @cases_within(0).any(it => it.opponents.has(company)))
}

pub type Closeness = apart | stake | family

fn closeness(reaches: [Reach], a: Int, b: Int) -> Closeness {
  if reaches.any(it => it.controlled.has(a) and it.controlled.has(b)) { return :family }
  for (from, to) in [(a, b), (b, a)] {
    for reach in reaches {
      if reach.controlled.has(from) and reach.staked.any(it => reaches[it].controlled.has(to)) {
        return :stake
      }
    }
  }

  :apart
}

pub fn Position.are_family(self, a: Int, b: Int) -> Bool { closeness(@recorded, a, b) == :family }

// Each party may be any of its namesakes, while any one pair is taken as one company.
pub fn Position.closest(self, client: Int, opponent: Int) -> Closeness {
  var found = List<Closeness>()
  for ours in @firm.namesakes(client) {
    for theirs in @firm.namesakes(opponent) {
      parties = [(client, ours), (opponent, theirs)]
      if @firm.allows(parties) { found.push(closeness(@recorded, ours, theirs)) }
      for at, pair in @firm.unsettled() {
        if @firm.allows(parties + [pair]) { found.push(closeness(@guessed[at], ours, theirs)) }
      }
    }
  }

  found.max_by(it => Int(it)) else panic("a company is its own namesake")
}

// The untraced shares in a company, and in each that's above it through stakes of any size.
pub fn Position.untraced_above(self, company: Int) -> List<(Int, Int)> {
  var above: List<Int> = [company]
  for _ in companies {
    above =
      companies.filter(it => above.has(it) or above.any(below => @firm.held(it, below, @day) > 0))
  }

  above.map(it => (it, @firm.held(untraced, it, @day))).filter(it => it.1 > 0)
}
