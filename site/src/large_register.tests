// The page with the largest registers that README.md says are tested.
import test_tabs { css }
import ./rules/directory { Directory }
import ./rules/helpers { buy, clashes_among, consent_to, date, dispute, register_of }
import ./rules/register { Register }
import ./rules/screening { findings_on }
import ./views/steps { begin_moving, open_on, propose_matter, row, verdict_of }

with test_tabs

// Any two of these names differ in at least three letters.
fn made_up_name(number: Int) -> Text {
  "bcdfghjklmnpqrstvwxz"[number / 20..number / 20 + 1].repeat(3)
    + "bcdfghjklmnpqrstvwxz"[number % 20..number % 20 + 1].repeat(3)
}

// Each chain's head is its own word and `ending`, and the other four begin with that word.
fn named_after_parents(ending: Str) -> List<Text> {
  List.filled_by(
    300,
    at => "{made_up_name(at - at % 5)} {if at % 5 == 0 { ending } else { made_up_name(at) }}",
  )
}

// Sixty chains of five companies, bought on 120 different days. The firm acts for two companies in
// each even chain, against two in the next.
fn large_register(names: [Text]) -> Register {
  var register = register_of(names.map(name => name[..]))
  for at in 0..300 {
    if at % 5 == 0 { continue }
    buy(
      edit register,
      names[at - 1],
      60,
      names[at],
      day: "{2010 + at % 150 / 10}-{(at % 10 + 1).zero_pad(2)}-01",
    )
  }

  for at in 0..300 {
    if at % 10 is 2 | 4 {
      register.save_matter(none, dispute(register, names[at], names[at + 5]))
    }
  }

  register
}

test "a register of 300 companies can be worked on" {
  set_time_limit(120s)
  tab = open_on(large_register(List.filled_by(300, made_up_name)))
  expect verdict_of(tab) == "No conflicts"
  tab.drag(row(made_up_name(6)), row(made_up_name(0)))
  expect verdict_of(tab) == "4 new conflicts"
  tab.type("Completes on", "2011-01-01")
  tab.focus("Buyer")
  expect tab.texts(css(".from")) == List.filled(4, "From Jan 1, 2020")
  propose_matter(tab, made_up_name(290), made_up_name(295))
  expect verdict_of(tab) == "Clear"
}

test "a large register can be worked on when each subsidiary is named after its parent" {
  set_time_limit(120s)
  var names = named_after_parents("plc")
  names[5] = "{made_up_name(0)} Inc"
  tab = open_on(large_register(names))
  expect verdict_of(tab) == "4 points for review"
  tab.drag(row(names[6]), row(names[0]))
  expect verdict_of(tab) == "4 new conflicts"
  propose_matter(tab, names[291], names[296])
  expect verdict_of(tab) == "2 points for review"
}

test "a large register's similar names can be settled" {
  set_time_limit(120s)
  var names = named_after_parents("Group")
  names[5] = "{made_up_name(0)} Holdings"
  tab = open_on(large_register(names))
  expect verdict_of(tab) == "4 points for review"
  tab.click("Similar names")
  expect tab.texts(css(".unsettled")) == ["241 unsettled pairs"]
  tab.type("Pairs of", names[5])
  tab.click("Merge {names[0]} and {names[5]}")
  expect tab.texts(css(".raised")) == ["4 new conflicts"]
  tab.click("Cancel")

  tab.click("Mark all of its pairs as different…")
  tab.type("Your name", "R. Amin")
  tab.type("Reason", "Other company numbers")
  tab.click("Mark")
  expect tab.texts(css(".unsettled")) == ["236 unsettled pairs"]
  tab.click("Conflicts")
  expect verdict_of(tab) == "No conflicts"
}

test "a deal in a large register can be moved past every other" {
  set_time_limit(120s)
  names = named_after_parents("plc")
  var register = large_register(names)
  buy(edit register, names[0], 60, names[5], day: "2030-01-01")
  tab = open_on(register)
  begin_moving(tab, names[5], "60% to {names[0]} on Jan 1, 2030", "2001-01-01")
  expect tab.texts(css(".from")) == List.filled(4, "From Jan 1, 2020")
  tab.click("Save")
  tab.click("Conflicts")
  expect verdict_of(tab) == "4 conflicts"
}

// One investor links every chain, so that each day with a deal may bear on each decision.
test "a large register can be read years away from its decisions" {
  set_time_limit(120s)
  names = List.filled_by(300, made_up_name)
  var register = large_register(names)
  for at in 0..30 {
    buy(edit register, names[at * 10], 60, names[at * 10 + 5])
    if at > 0 { buy(edit register, names[0], 1, names[at * 10]) }
  }

  day = date("2025-01-01")
  for clash in clashes_among(findings_on(register, Directory(register), day)) {
    register.decide(consent_to(clash, date("2010-01-01")))
  }

  tab = open_on(register)
  expect verdict_of(tab) == "120 conflicts" and tab.count(css(".decision b")) == 120
}

test "a group of numbered subsidiaries can be opened once some have been sold" {
  set_time_limit(60s)
  numbered = List.filled_by(60, at => "Harbour Propco {at + 1} Ltd")
  var register = register_of(["Alder", "Birch"] + numbered.map(name => name[..]))
  for at, name in numbered {
    buy(edit register, if at < 50 { "Alder" } else { "Birch" }, 100, name)
  }

  for at in 0..5 {
    register.save_matter(none, dispute(register, numbered[at], numbered[55]))
  }

  tab = open_on(register)
  expect verdict_of(tab) == "5 points for review"
}
