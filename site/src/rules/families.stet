// Every company's group on one day, and the ties between two companies that follow from those.
import ./chart { Chart, combined, total_held }
import ./guess { Guess }
import ./guessed_ties { IfSame, no_tie_is_invented, no_tie_is_missed }
import ./ledger { CompanyId }
import ./links { Links }
import ./policy { Policy }

// `minorities` are the companies in which the members together have a significant stake, short of
// control. `guessed` are the members that are only there by a guess, starting with the record
// that it brings in.
pub data Group {
  members: List<CompanyId>,
  minorities: List<CompanyId>,
  guessed: List<CompanyId> = [],
}

pub type Families {
  pub readonly chart: Frozen<Chart>,
  pub readonly policy: Policy,
  // With a guess, there are only the groups that it bears on.
  pub readonly guess: Guess?,
  pub readonly groups: Map<CompanyId, Group>,
  // The groups turned inside out: for each company, the heads of those that it's in.
  heads: Links,
}
  claim is_inverse(@groups, @heads, @groups.keys())
  claim every head, group in @groups { group.members.has(head) and is_full(@chart, @policy, group) }
  claim every head, group in @groups { is_founded(@chart, @policy, @guess, head, group.members) }
  claim if @guess is none {
    every company, _ in @chart.stakes { @groups.has(company) }
  }
  claim if @guess is none {
    every head, group in @groups { is_group(@chart, @policy, head, group) }
  }

pub spec fn is_group(chart: Chart, policy: Policy, head: CompanyId, group: Group) -> Bool {
  opaque

  chart.is_built_up(head, group.members, policy.control) and is_full(chart, policy, group)
}

// Each member after the head is controlled by those before it, or is guessed to be one of them.
pub spec fn is_founded(
  chart: Chart,
  policy: Policy,
  guess: Guess?,
  head: CompanyId,
  members: [CompanyId],
) -> Bool {
  opaque

  chart.stakes.has(head) and members.first() == head and every at in 1..members.size {
    follows_from(chart, policy, guess, members[at], members[..at])
  }
}

spec fn follows_from(
  chart: Chart,
  policy: Policy,
  guess: Guess?,
  company: CompanyId,
  earlier: [CompanyId],
) -> Bool {
  (chart.stakes.has(company) and total_held(chart.stakes[company], earlier) > policy.control)
    or (guess?.other(company) is some(other) and earlier.has(other))
}

// The group leaves out nothing that its members control, or have a significant stake in.
pub spec fn is_full(chart: Chart, policy: Policy, group: Group) -> Bool {
  opaque

  chart.is_closed(group.members, policy.control) and every company, stakes in chart.stakes {
    group.minorities.has(company)
      == (not group.members.has(company)
        and total_held(stakes, group.members) >= policy.significant)
  }
}

fn find_group(chart: Chart, policy: Policy, head: CompanyId) -> Group {
  claim is_group(chart, policy, head, result)
  claim if chart.stakes.has(head) { is_founded(chart, policy, none, head, result.members) }

  members = chart.group_of(head, policy.control)
  Group { members, minorities: minorities_of(chart, policy, members) }
}

fn minorities_of(chart: Chart, policy: Policy, members: [CompanyId]) -> List<CompanyId> {
  chart.held_by(members).filter(
    company => not members.has(company)
      and chart.stakes.get(company) is some(stakes)
      and combined(stakes, members) >= policy.significant
  )
}

pub fn Families.new(take chart: Chart, policy: Policy) -> Families {
  claim identical(result.chart.value, old chart)
    and result.policy == policy
    and result.guess is none

  var groups = Map<CompanyId, Group>()
  for head, _ in chart.stakes { groups[head] = find_group(chart, policy, head) }

  Families { heads: invert(groups), chart: Frozen.of(chart), policy, guess: none, groups }
}

// The families as they'd be if two records were one company. The chart stays as it is, so the
// stakes that are held in the two don't add together.
//
// A register may have hundreds of guesses, so this leaves out the groups that no new tie can run
// through. That leaves those that grow, and those at the other end of a minority stake from one.
pub fn Families.supposing(self, guess: Guess) -> Families {
  require @guess is none
  spec same = IfSame { recorded: self, guess }
  claim same.is_supposed_in(result)
  claim same.is_covered_by(result)
  claim same.accounts_for(result)

  growing = (@heads_over(guess.first) + @heads_over(guess.second)).filter(
    head => guess.is_split_by(@groups[head].members)
  )
  investors = @investors_in(growing)
  prove every head: CompanyId { growing.has(head) == same.grows(head) }
  prove every head: CompanyId { investors.has(head) == same.invests(head) }

  // Subsidiaries are often named after their parent, and a guess within a family ties nobody new.
  if @head_over_all(guess, growing + investors) is some(top) {
    unchanged = @with_groups(guess, Map())
    proof no_tie_is_missed(same, unchanged, top)
    return unchanged
  }

  prove every head, group in @groups { is_founded(@chart, @policy, guess, head, group.members) }
  supposed = @with_groups(guess, @regrouped(guess, growing, investors))
  prove same.is_regrouped_in(supposed.groups)
  proof no_tie_is_missed(same, supposed, guess.first)
  proof no_tie_is_invented(same, supposed)
  supposed
}

fn Families.with_groups(self, guess: Guess, take groups: Map<CompanyId, Group>) -> Families {
  proved require every head, group in groups {
    group.members.has(head)
      and is_full(@chart, @policy, group)
      and is_founded(@chart, @policy, guess, head, group.members)
  }

  Families { heads: invert(groups), chart: @chart, policy: @policy, guess, groups }
}

// The heads whose groups have a significant stake in any of the companies.
fn Families.investors_in(self, companies: [CompanyId]) -> List<CompanyId> {
  claim every head: CompanyId {
    result.has(head)
      == (@groups.has(head) and any held in @groups[head].minorities { companies.has(held) })
  }

  var found = List<CompanyId>()
  for head, group in @groups {
    if group.minorities.any(held => companies.has(held)) { found.push(head) }
  }

  found
}

// A company that controls both records, and all of the others.
fn Families.head_over_all(self, guess: Guess, others: [CompanyId]) -> CompanyId? {
  @heads_over(guess.first)
    .first_where(top => @controls(top, guess.second) and others.all(it => @controls(top, it)))
}

fn Families.regrouped(
  self,
  guess: Guess,
  growing: [CompanyId],
  investors: [CompanyId],
) -> Map<CompanyId, Group> {
  proved require @guess is none
  proved require every head in growing {
    @groups.has(head) and guess.is_split_by(@groups[head].members)
  }

  claim every head in growing {
    result.has(head)
      and @is_joined(guess, head, result[head])
      and every held in result[head].minorities { result.has(held) }
  }

  claim every head in investors { result.has(head) }
  claim every head, group in result {
    growing.has(head) or (@groups.has(head) and identical(@groups[head], group))
  }

  var groups = Map<CompanyId, Group>()
  for head in growing {
    invariant every done, group in groups { @is_joined(guess, done, group) }

    groups[head] = @joined(head, guess)
  }

  spec grown = groups
  neighbors = groups.values().flat_map(it => it.minorities) + investors
  prove every head in growing {
    every held in grown[head].minorities { neighbors.has(held) }
  }

  for head in neighbors {
    invariant every done in growing { groups.has(done) and identical(groups[done], grown[done]) }

    if not groups.has(head) { groups[head] = @groups[head] }
  }

  groups
}

spec fn Families.is_joined(self, guess: Guess, head: CompanyId, group: Group) -> Bool {
  group.members.has(head)
    and not guess.is_split_by(group.members)
    and is_full(@chart, @policy, group)
    and is_founded(@chart, @policy, guess, head, group.members)
}

// A group that has one of the two records gains the other, and all that they then control.
fn Families.joined(self, head: CompanyId, guess: Guess) -> Group {
  proved require @guess is none and @groups.has(head) and guess.is_split_by(@groups[head].members)
  claim every member in @groups[head].members { result.members.has(member) }
  claim is_full(@chart, @policy, result) and not guess.is_split_by(result.members)
  claim is_founded(@chart, @policy, guess, head, result.members)

  group = @groups[head]
  other = if group.members.has(guess.first) { guess.second } else { guess.first }
  members = @chart.with_controlled(group.members + [other], @policy.control)
  Group {
    members,
    minorities: minorities_of(@chart, @policy, members),
    guessed: members[group.members.size..],
  }
}

spec fn is_inverse(groups: Map<CompanyId, Group>, heads: Links, done: [CompanyId]) -> Bool {
  every head: CompanyId {
    every company: CompanyId {
      heads.has(company, head)
        == (done.has(head) and groups.has(head) and groups[head].members.has(company))
    }
  }
}

fn invert(groups: Map<CompanyId, Group>) -> Links {
  claim is_inverse(groups, result, groups.keys())

  smallest_first = groups.keys().sorted_by(it => groups[it].members.size)
  var heads = Links()
  for at, head in smallest_first {
    invariant is_inverse(groups, heads, smallest_first[..at])

    heads.add(groups[head].members, head)
  }

  heads
}

// A company counts as controlling itself.
pub fn Families.controls(self, head: CompanyId, company: CompanyId) -> Bool {
  @groups.get(head) is some(group) and group.members.has(company)
}

// A company and those that control it. The nearest come first, since they have the smallest groups.
pub fn Families.heads_over(self, company: CompanyId) -> [CompanyId] {
  claim every head: CompanyId { result.has(head) == @controls(head, company) }

  @heads.from(company)
}

// `head` controls one company, and its group has a significant stake in `through`, which controls
// the other.
pub data Interest { head: CompanyId, through: CompanyId }

// In `holds`, the first company's family has the stake, and in `held_by` the second's does.
pub type Tie = same | family(head: CompanyId) | holds(Interest) | held_by(Interest)

pub fn Tie.is_control(self) -> Bool { self is :same | :family(_) }

pub spec fn Families.are_family(self, a: CompanyId, b: CompanyId) -> Bool {
  a == b or any head: CompanyId { @controls(head, a) and @controls(head, b) }
}

pub spec fn Families.has_interest(self, from: CompanyId, to: CompanyId) -> Bool {
  any head, group in @groups {
    @controls(head, from) and any through in group.minorities { @controls(through, to) }
  }
}

pub spec fn Families.are_tied(self, a: CompanyId, b: CompanyId) -> Bool {
  @are_family(a, b) or @has_interest(a, b) or @has_interest(b, a)
}

pub spec fn Families.is_interest(self, it: Interest, from: CompanyId, to: CompanyId) -> Bool {
  @controls(it.head, from)
    and @groups[it.head].minorities.has(it.through)
    and @controls(it.through, to)
}

pub spec fn Families.is_tie(self, tie: Tie, a: CompanyId, b: CompanyId) -> Bool {
  match tie {
    :same => a == b
    :family(head) => @controls(head, a) and @controls(head, b)
    :holds(it) => @is_interest(it, a, b)
    :held_by(it) => @is_interest(it, b, a)
  }
}

// The closest tie between two companies.
pub fn Families.tie(self, a: CompanyId, b: CompanyId) -> Tie? {
  claim (result is not none) == @are_tied(a, b)
  claim (result is some(tie) and tie.is_control()) == @are_family(a, b)
  claim if result is some(tie) { @is_tie(tie, a, b) }

  if @family_tie(a, b) is some(tie) { return tie }
  if @interest(a, b) is some(interest) { return :holds(interest) }
  :held_by(try @interest(b, a))
}

pub fn Families.family_tie(self, a: CompanyId, b: CompanyId) -> Tie? {
  claim (result is not none) == @are_family(a, b)
  claim if result is some(tie) { tie.is_control() and @is_tie(tie, a, b) }

  if a == b { return :same }
  :family(try @heads_over(a).first_where(head => @controls(head, b)))
}

fn Families.interest(self, from: CompanyId, to: CompanyId) -> Interest? {
  claim (result is not none) == @has_interest(from, to)
  claim if result is some(it) { @is_interest(it, from, to) }

  for head in @heads_over(from) {
    if @groups[head].minorities.first_where(held => @controls(held, to)) is some(through) {
      return Interest { head, through }
    }
  }

  none
}
