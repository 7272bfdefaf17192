import test_tabs { css, open_tab, wait }
import ./rules/directory { Directory }
import ./rules/helpers { buy, clashes_among, consent_to, date, dispute, register_of }
import ./rules/register { Register }
import ./rules/screening { findings_on }
import ./views/steps {
  alerts, begin_moving, changed_elsewhere, open_on, pick, propose_matter, row, verdict_of,
}

with test_tabs

test "the outline nests each company under the one that controls it" {
  tab = open_tab("/")
  expect tab.texts(css(".company-row")) == [
    "Alderwick Group plc",
    "100% Alderwick Capital Ltd",
    "100% Alderwick Logistics Ltd Client",
    "75% Northquay Ports Ltd",
    "55% Tidewell Cold Storage Ltd 30% Alderwick Capital Ltd, 25% Northquay Ports Ltd Opponent",
    "Brightwater Marine Ltd Past client",
    "Corvane Industries AG",
    "80% Pellam Sprinklers Ltd Opponent",
    "100% Hurst Valves Ltd",
    "100% Quillon Robotics GmbH Opponent",
    "Fennick Textiles Ltd",
    "Marrow Lane Partners LP",
    "65% Juniper Foods Ltd Client",
    "100% Saltmarsh Dairies Ltd Client",
    "60% Lumen Orchard Ltd 22% Corvane Industries AG Client",
    "Oakhaven Hotels Ltd",
    "Vesper Holdings SA Owners incomplete",
    "100% Greyfen Minerals Ltd Owners incomplete",
  ]
  expect tab.texts(css("[aria-level='3'] .name"))
    == ["Northquay Ports Ltd", "Hurst Valves Ltd", "Saltmarsh Dairies Ltd"]
  expect tab.texts(css(".company-row:has(.flag.conflict) .name"))
    == ["Alderwick Logistics Ltd", "Tidewell Cold Storage Ltd"]
  expect tab.texts(css(".company-row:has(.flag.review) .name"))
    == ["Pellam Sprinklers Ltd", "Quillon Robotics GmbH", "Lumen Orchard Ltd"]
}

test "a company is found by its former name" {
  tab = open_tab("/")
  tab.type("Find a company", "wexcombe")
  tab.click(css("[role=option]"))
  expect tab.texts(css(".company-header h2")) == ["Northquay Ports Ltd"]
}

test "a change can be undone and redone" {
  tab = open_tab("/")
  expect tab.is_disabled("Undo")
  tab.drag(row("Pellam Sprinklers Ltd"), row("Northquay Ports Ltd"))
  tab.click("Record deal")
  tab.press("ctrl+z")
  expect verdict_of(tab) == "1 conflict, 2 points for review" and tab.is_disabled("Undo")
  tab.click("Redo")
  expect verdict_of(tab) == "2 conflicts, 1 point for review"
}

test "two tabs can't sell the same shares, or undo each other's work" {
  set_time_limit(120s)
  first = open_tab("/")
  second = open_tab("/")
  second.click(row("Hurst Valves Ltd"))
  second.click("Remove")
  second.drag(row("Quillon Robotics GmbH"), row("Fennick Textiles Ltd"))
  second.type("Percent from Corvane Industries AG", "60")
  expect second.is_enabled("Record deal") and second.is_enabled("Undo")

  first.drag(row("Quillon Robotics GmbH"), row("Oakhaven Hotels Ltd"))
  first.click("Record deal")
  wait(1s)
  expect second.is_disabled("Record deal") and second.is_disabled("Undo")
  expect first.count(css(".company-row")) == 17
}

test "a form that was left open doesn't drop an opponent that another tab has added" {
  set_time_limit(120s)
  (first, second) = (open_tab("/"), open_tab("/"))
  for tab in [first, second] {
    tab.click("Matters")
    tab.click("Edit Creamery refinancing")
  }

  pick(second, "Opponents", "Juniper Foods Ltd")
  second.click("Save")
  second.click("Conflicts")
  wait(1s)
  first.type("Title", "Creamery loan")
  first.click("Save")
  wait(1s)
  expect verdict_of(second) == "4 conflicts, 2 points for review"
  expect alerts(first) == [changed_elsewhere]
}

test "a question that was left open doesn't delete a matter that another tab has changed" {
  set_time_limit(120s)
  (first, second) = (open_tab("/"), open_tab("/"))
  first.click("Matters")
  first.click("Delete Creamery refinancing")

  second.click("Matters")
  second.click("Edit Creamery refinancing")
  pick(second, "Opponents", "Juniper Foods Ltd")
  second.click("Save")
  wait(1s)
  first.click("Delete")
  expect first.is_visible(changed_elsewhere) and first.is_visible("Creamery refinancing")
  wait(1s)
  for tab in [first, second] {
    tab.click("Conflicts")
    expect verdict_of(tab) == "4 conflicts, 2 points for review"
  }
}

test "a form that was left open doesn't drop a former name that another tab has added" {
  set_time_limit(120s)
  (first, second) = (open_tab("/"), open_tab("/"))
  for tab in [first, second] {
    tab.click(row("Hurst Valves Ltd"))
    tab.click("Edit names")
  }

  second.click("Add a former name")
  second.type("Former name 1", "Tansy Taps Ltd")
  second.click("Save")
  wait(1s)
  first.type("Current name", "Hurst Valves plc")
  first.click("Save")
  wait(1s)
  expect second.texts(css(".former")) == ["Formerly Tansy Taps Ltd, until Mar 1, 2027"]
  expect alerts(first) == [changed_elsewhere]
}

test "every tab fits a phone" {
  tab = open_tab("/")
  tab.resize(390, 800)
  tab.drag(row("Tidewell Cold Storage Ltd"), row("Brightwater Marine Ltd"))
  expect tab.bounding_box(css(".terms h2")).y < 760.0
  for name in [
    "Deal", "Conflicts", "Company", "Matters", "New matter", "Similar names", "Thresholds",
  ] {
    tab.click(css("[role=tab]", text: name))
    expect not tab.overflows_horizontally(css("html"))
    expect not tab.overflows_horizontally(css(".sheet-body"))
  }
}

test "the tabs stay in one row on a phone, with or without a deal in hand" {
  set_time_limit(120s)
  tab = open_tab("/")
  tab.resize(390, 800)
  count = each(6, 7)
  if count == 7 {
    tab.drag(row("Tidewell Cold Storage Ltd"), row("Brightwater Marine Ltd"))
  }

  boxes = tab.bounding_boxes(css("[role=tab]"))
  expect boxes.map(it => it.y) == List.filled(count, boxes[0].y)
  expect boxes.all(it => it.x + it.width <= 390.0)
}

// Any two of these names differ in at least three letters.
fn made_up_name(number: Int) -> Text {
  "bcdfghjklmnpqrstvwxz"[number / 20..number / 20 + 1].repeat(3)
    + "bcdfghjklmnpqrstvwxz"[number % 20..number % 20 + 1].repeat(3)
}

// Sixty chains of five companies, bought on 120 different days. The firm acts for two companies in
// each even chain, against two in the next.
fn large_register(names: [Text]) -> Register {
  var register = register_of(names.map(name => name[..]))
  for at in 0..300 {
    if at % 5 == 0 { continue }
    buy(
      edit register,
      names[at - 1],
      60,
      names[at],
      day: "{2010 + at % 150 / 10}-{(at % 10 + 1).zero_pad(2)}-01",
    )
  }

  for at in 0..300 {
    if at % 10 is 2 | 4 {
      register.save_matter(none, dispute(register, names[at], names[at + 5]))
    }
  }

  register
}

test "a register of 300 companies can be worked on" {
  set_time_limit(120s)
  tab = open_on(large_register(List.filled_by(300, made_up_name)))
  expect verdict_of(tab) == "No conflicts"
  tab.drag(row(made_up_name(6)), row(made_up_name(0)))
  expect verdict_of(tab) == "4 new conflicts"
  tab.type("Completes on", "2011-01-01")
  tab.focus("Buyer")
  expect tab.texts(css(".from")) == List.filled(4, "From Jan 1, 2020")
  propose_matter(tab, made_up_name(290), made_up_name(295))
  expect verdict_of(tab) == "Clear"
}

test "a large register can be worked on when each subsidiary is named after its parent" {
  set_time_limit(120s)
  var names = List.filled_by(
    300,
    at => "{made_up_name(at - at % 5)} {if at % 5 == 0 { "plc" } else { made_up_name(at) }}",
  )
  names[5] = "{made_up_name(0)} Inc"
  tab = open_on(large_register(names))
  expect verdict_of(tab) == "4 points for review"
  tab.drag(row(names[6]), row(names[0]))
  expect verdict_of(tab) == "4 new conflicts"
  propose_matter(tab, names[291], names[296])
  expect verdict_of(tab) == "2 points for review"
}

test "a large register's similar names can be settled" {
  set_time_limit(120s)
  var names = List.filled_by(
    300,
    at => "{made_up_name(at - at % 5)} {if at % 5 == 0 { "Group" } else { made_up_name(at) }}",
  )
  names[5] = "{made_up_name(0)} Holdings"
  tab = open_on(large_register(names))
  expect verdict_of(tab) == "4 points for review"
  tab.click("Similar names")
  expect tab.texts(css(".unsettled")) == ["241 unsettled pairs"]
  tab.type("Pairs of", names[5])
  tab.click("Merge {names[0]} and {names[5]}")
  expect tab.texts(css(".raised")) == ["4 new conflicts"]
  tab.click("Cancel")

  tab.click("Mark all of its pairs as different…")
  tab.type("Your name", "R. Amin")
  tab.type("Reason", "Other company numbers")
  tab.click("Mark")
  expect tab.texts(css(".unsettled")) == ["236 unsettled pairs"]
  tab.click("Conflicts")
  expect verdict_of(tab) == "No conflicts"
}

test "a deal in a large register can be moved past every other" {
  set_time_limit(120s)
  names = List.filled_by(
    300,
    at => "{made_up_name(at - at % 5)} {if at % 5 == 0 { "plc" } else { made_up_name(at) }}",
  )
  var register = large_register(names)
  buy(edit register, names[0], 60, names[5], day: "2030-01-01")
  tab = open_on(register)
  begin_moving(tab, names[5], "60% to {names[0]} on Jan 1, 2030", "2001-01-01")
  expect tab.texts(css(".from")) == List.filled(4, "From Jan 1, 2020")
  tab.click("Save")
  tab.click("Conflicts")
  expect verdict_of(tab) == "4 conflicts"
}

// One investor links every chain, so that each day with a deal may bear on each decision.
test "a large register can be read years away from its decisions" {
  set_time_limit(120s)
  names = List.filled_by(300, made_up_name)
  var register = large_register(names)
  for at in 0..30 {
    buy(edit register, names[at * 10], 60, names[at * 10 + 5])
    if at > 0 { buy(edit register, names[0], 1, names[at * 10]) }
  }

  day = date("2025-01-01")
  for clash in clashes_among(findings_on(register, Directory(register), day)) {
    register.decide(consent_to(clash, date("2010-01-01")))
  }

  tab = open_on(register)
  expect verdict_of(tab) == "120 conflicts" and tab.count(css(".decision b")) == 120
}

test "a group of numbered subsidiaries can be opened once some have been sold" {
  set_time_limit(60s)
  numbered = List.filled_by(60, at => "Harbour Propco {at + 1} Ltd")
  var register = register_of(["Alder", "Birch"] + numbered.map(name => name[..]))
  for at, name in numbered {
    buy(edit register, if at < 50 { "Alder" } else { "Birch" }, 100, name)
  }

  for at in 0..5 {
    register.save_matter(none, dispute(register, numbered[at], numbered[55]))
  }

  tab = open_on(register)
  expect verdict_of(tab) == "5 points for review"
}

test "random use doesn't break the page" {
  set_time_limit(120s)
  tab = open_tab("/")
  tab.drag(row("Tidewell Cold Storage Ltd"), row("Juniper Foods Ltd"))
  tab.run_random_steps(60)
}
