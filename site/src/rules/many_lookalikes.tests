// Numbered companies all resemble each other, so a pair of parties may be read in thousands of ways
// under each of hundreds of guesses. Whatever the tie between them, a check has to finish in time.
import ./directory { Directory }
import ./helpers { briefly, buy, date, dispute, mark_different, register_of, sale }
import ./intake { Proposal, check_matter }
import ./matter { Matter }
import ./register { Register }
import ./screening { findings_on }

const series_size = 80
const client = "Harbour Propco 1"

// Alder has the Harbour companies and Cedar has the Quay ones, but each has sold its last twenty.
fn two_series() -> Register {
  var register = register_of(["Alder", "Birch", "Cedar", "Damson", "Elm"])
  for (series, owner, buyer) in [("Harbour", "Alder", "Birch"), ("Quay", "Cedar", "Damson")] {
    for number in 1..=series_size {
      name = "{series} Propco {number}"
      holder = if number <= series_size - 20 { owner } else { buyer }
      _ = register.add_company(name)
      register.record(sale(register, "2000-01-01", "untraced", holder, 70, name))
      register.record(sale(register, "2000-01-01", "untraced", "independent", 30, name))
    }
  }

  register
}

// Alder buys 25% of `staked`, and the client's matter closed on `closed`.
table Shape         | opponent: Str       | staked: Str?        | closed: Str? | level: Str? {
  apart             | "Quay Propco 1"     | none                | none         | none
  sisters           | "Harbour Propco 2"  | none                | none         | "conflict"
  past_sisters      | "Harbour Propco 2"  | none                | "2024-06-01" | "review"
  sold_sister       | "Harbour Propco 80" | none                | none         | "review"
  stake_in_sister   | "Harbour Propco 80" | "Harbour Propco 80" | none         | "review"
  stake_in_owner    | "Quay Propco 1"     | "Cedar"             | none         | "review"
  stake_in_namesake | "Quay Propco 1"     | "Damson"            | none         | "review"
}

test "a check of two companies that each have eighty lookalikes finishes" {
  shape = each(Shape.all)
  var register = two_series()
  if shape.staked is some(company) { buy(edit register, "Alder", 25, company) }
  ours = Matter { ..dispute(register, client, "Elm"), opponents: [] }
  register.save_matter(none, Matter { ..ours, closed: shape.closed.map(it => date(it)) })
  register.save_matter(none, dispute(register, "Elm", shape.opponent))

  (directory, day) = (Directory(register), date("2025-01-01"))
  found = findings_on(register, directory, day).map(it => briefly(register, it))
  expect found.first() == shape.level.map(level => "{level} {client}/{shape.opponent}")

  proposal = Proposal { clients: [client], opponents: [shape.opponent] }
  expect check_matter(register, directory, proposal, day).any(it => it.issue is :clash(_))
    == (shape != :apart)
}

test "so does one whose every tie would take a marked pair as one" {
  numbered = List.filled_by(series_size, at => "Harbour Propco {at + 1}")
  var register = register_of(numbered.map(name => name[..]))
  register.save_matter(none, dispute(register, client, "Harbour Propco 2"))
  mark_different(edit register, client, "Harbour Propco 2")
  expect findings_on(register, Directory(register), date("2025-01-01")).is_empty()
}
