import json
import test_tabs { BrowserTab, css, open_tab, wait }
import ../rules/helpers { buy, dispute, sale }
import ./steps {
  alerts, begin_moving, changed_elsewhere, open_on, read_on, row, sample_and, verdict_of,
}

with test_tabs

const saltmarsh = "Saltmarsh Dairies Ltd"
const tidewell = "Tidewell Cold Storage Ltd"
const fennick = "Fennick Textiles Ltd"

fn begin_moving_saltmarsh(tab: BrowserTab, day: Str) {
  begin_moving(tab, saltmarsh, "100% to Corvane Industries AG on Jul 1, 2027", day)
}

// The form's tally, and then each conflict with its first day.
fn listed(tab: BrowserTab) -> List<Text> { tab.texts(css(".raised, dialog .finding header")) }

fn verdict_on(tab: BrowserTab, day: Str) -> Text {
  read_on(tab, day)
  verdict_of(tab)
}

fn deals(tab: BrowserTab) -> List<Text> { tab.texts(css("tbody tr:has(button)")) }

fn saltmarsh_sale_on(day: Str) -> Text { "{day} Juniper Foods Ltd Corvane Industries AG 100%" }

test "a sale that's put off raises nothing, and is one step for Undo" {
  set_time_limit(120s)
  tab = open_tab("/")
  begin_moving_saltmarsh(tab, "2027-09-01")
  expect listed(tab) == ["No new conflicts"]
  tab.click("Save")
  expect tab.value("As of") == "2027-03-01"
  expect tab.texts(css(".stop.future .when")) == ["Sep 1, 2027"]
  expect verdict_on(tab, "2027-08-31") == "1 conflict, 2 points for review"
  expect verdict_on(tab, "2027-09-01") == "3 conflicts, 2 points for review"

  tab.click("Undo")
  tab.click(row(saltmarsh))
  expect deals(tab)[0] == saltmarsh_sale_on("Jul 1, 2027") and tab.is_disabled("Undo")
}

test "a sale that's moved into the past lists its conflicts first, with their paths" {
  set_time_limit(120s)
  tab = open_tab("/")
  begin_moving_saltmarsh(tab, "2027-02-01")
  expect listed(tab) == [
    "2 new conflicts",
    "Conflict {saltmarsh} and Pellam Sprinklers Ltd From Feb 1, 2027",
    "Conflict {saltmarsh} and Quillon Robotics GmbH From Feb 1, 2027",
  ]
  expect tab.texts(css("dialog .finding:first-of-type :is(.node-name, .edge)"))
    == ["Corvane Industries AG", "100%", saltmarsh, "80%", "Pellam Sprinklers Ltd"]
  expect tab.stored(:unsent, "register") is none

  tab.click("Save")
  expect tab.texts(css("[aria-level='2'] .name")).has(saltmarsh)
  tab.click("Conflicts")
  expect verdict_of(tab) == "3 conflicts, 2 points for review"
  tab.reload()
  expect verdict_of(tab) == "3 conflicts, 2 points for review"
}

test "a past purchase can be moved into the future" {
  set_time_limit(120s)
  tab = open_tab("/")
  begin_moving(tab, tidewell, "25% to Northquay Ports Ltd on Oct 5, 2026", "2027-04-01")
  expect listed(tab) == ["No new conflicts"]
  tab.click("Save")
  expect verdict_on(tab, "2027-03-01") == "3 points for review"
  expect verdict_on(tab, "2027-04-01") == "1 conflict, 2 points for review"
}

test "either row moves the whole deal, and lists the conflict that it no longer ends" {
  set_time_limit(120s)
  tab = open_tab("/")
  tab.drag(row(tidewell), row(fennick))
  tab.type("Completes on", "2027-06-01")
  tab.click("Record deal")
  begin_moving(tab, tidewell, "{each("30%", "25%")} to {fennick} on Jun 1, 2027", "2027-08-01")
  expect tab.texts(css(".redating :is(p, li)")) == [
    "Sale of shares in {tidewell} to {fennick}, recorded for Jun 1, 2027:",
    "30% from Alderwick Capital Ltd",
    "25% from Northquay Ports Ltd",
  ]
  expect listed(tab)
    == ["1 new conflict", "Conflict Alderwick Logistics Ltd and {tidewell} From Jun 1, 2027"]

  before = deals(tab)
  tab.click("Save")
  expect deals(tab)
    == [
      "Aug 1, 2027 Alderwick Capital Ltd {fennick} 30%",
      "Aug 1, 2027 Northquay Ports Ltd {fennick} 25%",
    ] + before[2..]
  expect verdict_on(tab, "2027-07-31") == "3 conflicts, 2 points for review"
  expect verdict_on(tab, "2027-08-01") == "2 conflicts, 2 points for review"
  tab.click("Undo")
  tab.click(row(tidewell))
  expect deals(tab) == before
}

test "a missing date is refused, and the same date changes nothing" {
  set_time_limit(120s)
  tab = open_tab("/")

  // A date field takes a year before 1000 as one that's half typed.
  begin_moving_saltmarsh(tab, each("", "0001-01-01"))
  tab.click("Save")
  expect alerts(tab) == ["Enter the date on which the deal completes."] and listed(tab) == []
  tab.type("Completes on", "2027-07-01")
  expect alerts(tab) == []
  tab.click("Save")
  expect tab.count(css("dialog")) == 0 and tab.is_disabled("Undo")
  expect tab.stored(:unsent, "register") is none
}

test "a date that would leave a seller short is refused" {
  set_time_limit(120s)
  tab = open_tab("/")
  begin_moving_saltmarsh(tab, "2017-12-31")
  tab.click("Save")
  expect alerts(tab)
    == ["That would leave Juniper Foods Ltd short of the 100% that's sold on Dec 31, 2017."]
  expect listed(tab) == [] and tab.stored(:unsent, "register") is none
}

test "the first and the last days that the field takes can be saved and read back" {
  set_time_limit(120s)
  tab = open_tab("/")
  begin_moving(
    tab,
    fennick,
    "100% to Independent holders on Jan 1, 2018",
    each("1000-01-01", "9999-12-31"),
  )
  tab.click("Save")
  saved = deals(tab)
  tab.reload()
  tab.click(row(fennick))
  expect deals(tab) == saved and not saved[0].contains("2018")
}

test "the form says when the deal would become one with another" {
  set_time_limit(120s)
  var register = sample_and([])
  buy(edit register, "Northquay Ports Ltd", 5, tidewell, day: "2027-04-01")
  tab = open_on(register)
  begin_moving(tab, tidewell, "25% to Northquay Ports Ltd on Oct 5, 2026", "2027-04-01")
  expect alerts(tab)
    == ["This buyer has another deal in this company on that date, and the two will be one."]
  tab.click("Save")
  begin_moving(tab, tidewell, "5% to Northquay Ports Ltd on Apr 1, 2027", "2027-04-01")
  expect tab.count(css(".redating li")) == 2 and alerts(tab) == []
}

test "a change is refused once another tab has altered that company's deals" {
  set_time_limit(120s)
  (first, second) = (open_tab("/"), open_tab("/"))
  begin_moving_saltmarsh(first, "2027-09-01")
  begin_moving_saltmarsh(second, "2027-08-01")
  second.click("Save")
  wait(1s)
  first.click("Save")
  expect alerts(first) == [changed_elsewhere]
  first.click("Cancel")
  wait(1s)
  for tab in [first, second] { expect deals(tab)[0] == saltmarsh_sale_on("Aug 1, 2027") }
}

test "a tab that hasn't heard of the change is refused too" {
  set_time_limit(120s)
  tab = open_on(sample_and([]))
  begin_moving_saltmarsh(tab, "2027-09-01")
  changed =
    tab.stored(:unsent, "register")?.replace("2027-07-01", "2027-08-01") else panic("it's saved")
  tab.store(:unsent, "register", changed, is_heard: false)
  tab.click("Save")
  expect alerts(tab) == [changed_elsewhere] and tab.stored(:unsent, "register") == changed
}

test "a conflict that another tab's new matter adds is shown before the change is saved" {
  set_time_limit(120s)
  is_heard = each(true, false)
  var register = sample_and([])
  tab = open_on(register)
  begin_moving_saltmarsh(tab, "2027-02-01")
  register.save_matter(none, dispute(register, fennick, "Hurst Valves Ltd"))
  tab.store(:unsent, "register", json.encode(register), is_heard: is_heard)
  if not is_heard {
    expect listed(tab)[0] == "2 new conflicts"
    tab.click("Save")
    expect alerts(tab)
      == ["Another tab has changed the conflicts that this would raise. Read them, and save again."]
    expect tab.stored(:unsent, "register") == json.encode(register)
  }

  expect listed(tab)[0] == "3 new conflicts"
  expect listed(tab).has("Conflict {saltmarsh} and Hurst Valves Ltd From Feb 1, 2027")
  tab.click("Save")
  expect deals(tab)[0] == saltmarsh_sale_on("Feb 1, 2027")
  expect verdict_on(tab, "2027-03-01") == "4 conflicts, 3 points for review"
}

test "another tab's work that raises nothing is kept, and doesn't stop the change" {
  set_time_limit(120s)
  tab = open_on(sample_and([]))
  begin_moving_saltmarsh(tab, "2027-02-01")
  tab.store(:unsent, "register", json.encode(sample_and(["Tansy Dyes Ltd"])), is_heard: false)
  tab.click("Save")
  expect deals(tab)[0] == saltmarsh_sale_on("Feb 1, 2027") and tab.count(css(".company-row")) == 19
}

test "a row's buttons and the form fit a phone" {
  set_time_limit(120s)
  tab = open_tab("/")
  tab.resize(390, 800)
  tab.click(row(saltmarsh))
  buttons = tab.bounding_boxes(css(".deal-actions button"))
  expect buttons[0].x + buttons[0].width <= buttons[1].x and buttons[0].y == buttons[1].y
  begin_moving_saltmarsh(tab, "2027-02-01")
  expect not tab.overflows_horizontally(css("dialog"))
}

fn incomplete(party: Str, day: Str) -> Text {
  "Review The ownership of {party} is incomplete From {day}"
}

fn begin_moving_quillon(tab: BrowserTab) {
  begin_moving(
    tab,
    "Quillon Robotics GmbH",
    "100% to Corvane Industries AG on Jan 1, 2018",
    "2027-04-01",
  )
}

test "a new date lists each party that it leaves incomplete, and can still be saved" {
  set_time_limit(120s)
  tab = open_tab("/")
  begin_moving_quillon(tab)
  expect listed(tab)
    == ["1 new point for review", incomplete("Quillon Robotics GmbH", "Mar 3, 2025")]
  expect tab.texts(css("dialog .reason"))
    == ["No holder is known for 100% of Quillon Robotics GmbH, so a tie can't be ruled out."]
  expect tab.texts(css("dialog button")) == ["Save", "Cancel"]
  tab.click("Cancel")

  begin_moving(
    tab,
    "Corvane Industries AG",
    "100% to Independent holders on Jan 1, 2018",
    "2027-04-01",
  )
  expect listed(tab) == [
    "3 new points for review",
    incomplete("Pellam Sprinklers Ltd", "May 13, 2024"),
    incomplete("Quillon Robotics GmbH", "Mar 3, 2025"),
    incomplete("Lumen Orchard Ltd", "Feb 16, 2026"),
  ]
  tab.click("Save")
  expect verdict_on(tab, "2027-03-01") == "1 conflict, 5 points for review"
}

test "a party that another tab has added is shown as incomplete before the change is saved" {
  set_time_limit(120s)
  var register = sample_and([])
  tab = open_on(register)
  begin_moving(tab, fennick, "100% to Independent holders on Jan 1, 2018", "2027-04-01")
  expect listed(tab) == ["No new conflicts"]
  register.save_matter(none, dispute(register, fennick, "Oakhaven Hotels Ltd"))
  tab.store(:unsent, "register", json.encode(register), is_heard: false)
  tab.click("Save")
  expect alerts(tab) == [
    "Another tab has changed whose ownership this would leave incomplete. Read the list, and save again.",
  ]
  expect listed(tab) == ["1 new point for review", incomplete(fennick, "Jan 1, 2020")]
  expect tab.stored(:unsent, "register") == json.encode(register)
}

test "new conflicts are listed before a party that's left incomplete" {
  set_time_limit(120s)
  var register = sample_and([])
  register.record(
    sale(register, "2027-01-01", "independent", "untraced", 10, "Corvane Industries AG")
  )
  tab = open_on(register)
  begin_moving_saltmarsh(tab, "2027-02-01")
  expect listed(tab) == [
    "2 new conflicts, 1 new point for review",
    "Conflict {saltmarsh} and Pellam Sprinklers Ltd From Feb 1, 2027",
    "Conflict {saltmarsh} and Quillon Robotics GmbH From Feb 1, 2027",
    incomplete(saltmarsh, "Feb 1, 2027"),
  ]
}

test "a past client that's left incomplete is listed, but not its past opponent" {
  set_time_limit(120s)
  past_client = "Brightwater Marine Ltd"
  company = each(past_client, "Oakhaven Hotels Ltd")
  var register = sample_and([])
  register.record(sale(register, "2027-02-01", "independent", "untraced", 10, company))
  tab = open_on(register)
  begin_moving(tab, company, "10% to Untraced holders on Feb 1, 2027", "2026-07-01")
  if company == past_client {
    expect listed(tab) == ["1 new point for review", incomplete(company, "Jul 1, 2026")]
  } else {
    expect listed(tab) == ["No new conflicts"]
  }
}
