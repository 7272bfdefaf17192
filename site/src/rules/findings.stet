// What a lawyer has to hear about, and how serious it is.
import time { Date }
import ./directory { Candidate }
import ./families { Families, Tie }
import ./guess { Guesses }
import ./ledger { CompanyId }
import ./meaning { AsOf }
import ./paths { OwnershipPath }
import ./percent { Percent }
import ./snapshot { Party, Snapshot }

pub type Verdict = conflict | review | clear

// `client_as` and `opponent_as` are the companies that the two parties' names were taken to mean.
pub data Clash {
  client: Party,
  opponent: Party,
  client_as: Candidate,
  opponent_as: Candidate,
  tie: Tie,
  path: OwnershipPath,
  // If that tie is only a stake, this is how a guess would put the two in one family.
  closer: OwnershipPath? = none,
}

// The untraced shares in a party, and in the companies above it.
pub data Gap { party: Text, untraced: List<(CompanyId, Percent)> }

pub type Issue =
  | clash(Clash)
  | gap(Gap)
  | doubtful_name(typed: Text, candidates: List<Candidate>)
  | unlisted(typed: Text)

pub data Finding { day: Date, issue: Issue }

pub fn Clash.is_sure(self) -> Bool { @client_as.is_sure() and @opponent_as.is_sure() }

pub fn Clash.is_conflict(self) -> Bool {
  @tie.is_control() and @is_sure() and @path.guess is none and not @client.is_past
}

// Its path leads down to a company that the client may be, and to one that the opponent may be. It
// takes no marked pair as one company.
pub spec fn Clash.is_shown_in(self, now: Snapshot, families: Families) -> Bool {
  @client.candidates.has(@client_as)
    and @opponent.candidates.has(@opponent_as)
    and @path.shows(families, @tie, @client_as.company, @opponent_as.company)
    and Guesses {
      client: @client.taken_for(@client_as),
      opponent: @opponent.taken_for(@opponent_as),
      other: @path.guess,
    }.heed(now.marked)
}

pub spec fn Clash.is_guessed_in(self, now: Snapshot) -> Bool {
  any families in now.supposed { @is_shown_in(now, families) }
}

// Nothing doubtful takes the place of a recorded tie. One between the companies that were named
// comes before a lookalike's, and of two that are as sure, control comes before a stake.
pub spec fn Clash.hides_nothing(self, now: Snapshot) -> Bool {
  opaque

  every ours in @client.candidates {
    every theirs in @opponent.candidates {
      is_sure = ours.is_sure() and theirs.is_sure()
      if now.ties(now.families, @client.taken_for(ours), @opponent.taken_for(theirs)) {
        @path.guess is none
          and (@is_sure() or not is_sure)
          and if is_sure == @is_sure() and now.families.are_family(ours.company, theirs.company) {
            @tie.is_control()
          }
      }
    }
  }
}

// A second path is that of another clash between the same parties, which is one of control.
pub spec fn Clash.has_true_paths(self, now: Snapshot) -> Bool {
  opaque

  (@is_shown_in(now, now.families) or @is_guessed_in(now))
    and (@closer is none or any other: Clash {
      other.client == @client
        and other.opponent == @opponent
        and other.path == @closer
        and other.tie.is_control()
        and other.is_guessed_in(now)
    })
}

pub fn Issue.is_conflict(self) -> Bool { self is :clash(clash) and clash.is_conflict() }

pub fn Finding.is_conflict(self) -> Bool { @issue.is_conflict() }

pub spec fn has_conflict(found: [Finding]) -> Bool {
  any it in found { it.is_conflict() }
}

pub spec fn has_gap(found: [Finding]) -> Bool {
  any it in found { it.issue is :gap(_) }
}

pub spec fn Issue.is_gap_of(self, party: Str) -> Bool { self is :gap(it) and it.party == party }

// Each party that's untraced has a point under its own name.
pub spec fn names_untraced(found: [Finding], firm: AsOf) -> Bool {
  opaque

  every id, company in firm.register.companies {
    if (firm.is_client(id) or firm.is_opponent(id)) and not firm.is_traced(id) {
      found.any(it => it.issue.is_gap_of(company.name))
    }
  }
}

pub fn Finding.is_clash_of(self, company: CompanyId) -> Bool {
  @issue is :clash(it) and (it.client.is_company(company) or it.opponent.is_company(company))
}

// It's about these two parties to the firm's matters.
pub spec fn Finding.is_between(self, client: CompanyId, opponent: CompanyId) -> Bool {
  @issue is :clash(it) and it.client.company() == client and it.opponent.company() == opponent
}

// A clash is between two parties that may be tied, and is a conflict exactly when the rules say so.
pub spec fn Finding.is_true_of(self, firm: AsOf) -> Bool {
  opaque

  if @day != firm.day { return false }
  :clash(clash) = @issue else return @issue is :gap(_) and firm.has_untraced_party()
  clash.client.company() is some(client)
    and clash.opponent.company() is some(opponent)
    and firm.is_clash(client, opponent)
    and clash.is_conflict() == firm.is_conflict(client, opponent)
    and firm.register.is_name_of(client, clash.client.name)
    and firm.register.is_name_of(opponent, clash.opponent.name)
}

pub fn verdict(findings: [Finding]) -> Verdict {
  claim (result == :clear) == findings.is_empty()
  claim (result == :conflict) == has_conflict(findings)

  if findings.is_empty() { return :clear }
  if findings.any(finding => finding.is_conflict()) { :conflict } else { :review }
}

// Whether someone who has heard about this has no need to hear about the other.
pub fn Finding.covers(self, other: Finding) -> Bool {
  claim if result and other.is_conflict() { @is_conflict() }

  match (@issue, other.issue) {
    (:clash(known), :clash(clash)) => known.covers(clash)
    (:gap(known), :gap(gap)) => known.covers(gap)
    else => @issue == other.issue
  }
}

fn Clash.covers(self, other: Clash) -> Bool {
  if not @has_same_parties(other) { return false }
  if @is_conflict() or other.is_conflict() { return @is_conflict() }
  @client_as == other.client_as
    and @opponent_as == other.opponent_as
    and @covers_path(other.path)
    and @covers_path(other.closer else other.path)
}

pub fn Clash.has_same_parties(self, other: Clash) -> Bool {
  @client.name == other.client.name and @opponent.name == other.opponent.name
}

fn Clash.covers_path(self, path: OwnershipPath) -> Bool {
  @path.covers(path) or (@closer is some(closer) and closer.covers(path))
}

fn Gap.covers(self, other: Gap) -> Bool {
  @party == other.party
    and other.untraced.all(part => @untraced.any(known => known.0 == part.0 and known.1 >= part.1))
}

pub fn is_covered(finding: Finding, known: [Finding]) -> Bool {
  known.any(it => it.covers(finding))
}

pub fn add_new(edit found: List<Finding>, more: [Finding]) {
  claim found.is_empty() == ((old found).is_empty() and more.is_empty())
  claim every it in old found { found.has(it) }
  claim every it in more { found.has(it) or is_covered(it, found) }
  claim every it in found { (old found).has(it) or more.has(it) }
  claim has_conflict(found) == (has_conflict(old found) or has_conflict(more))

  for finding in more {
    if not is_covered(finding, found) { found.push(finding) }
  }
}
