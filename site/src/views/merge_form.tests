import test_tabs { BrowserTab, css, open_tab, wait }
import ../rules/helpers { buy, dispute, mark_different, sale }
import ./steps {
  alerts, changed_elsewhere, give_former_name, headlines, open_on, row, sample_and, verdict_of,
}

with test_tabs

const marrow = "Marrow Lane Partners LP"
const twin = "Marrow Lane Partners L.P."
const tansy = "Tansy Dyes Ltd"

fn open_with_twin() -> BrowserTab {
  var register = sample_and([twin, tansy])
  buy(edit register, marrow, 30, tansy, day: "2018-01-01")
  buy(edit register, twin, 25, tansy, day: "2018-01-01")
  register.record(sale(register, "2020-01-01", twin, marrow, 5, tansy))
  register.save_matter(none, dispute(register, "Fennick Textiles Ltd", tansy))
  open_on(register)
}

fn begin_merging(tab: BrowserTab, other: Str, kept: Str) {
  tab.click(row(kept))
  tab.click("Merge with another…")
  tab.type("Record that goes", other)
}

fn companies(tab: BrowserTab) -> Int { tab.count(css(".company-row")) }

fn shareholders(tab: BrowserTab, company: Str) -> List<Text> {
  tab.click(row(company))
  tab.texts(css(".shareholders li"))
}

// Presses Merge, which has to change nothing, and returns the reason that's given.
fn refusal(tab: BrowserTab) -> Text {
  before = tab.stored(:unsent, "register")
  tab.click("Merge")
  expect tab.stored(:unsent, "register") == before and tab.count(css(".raised")) == 0
  tab.texts(css("dialog .alert")).join(" / ")
}

test "a merge lists its new conflicts first, and is one step for Undo" {
  set_time_limit(120s)
  tab = open_with_twin()
  before = tab.stored(:unsent, "register")
  expect verdict_of(tab) == "1 conflict, 5 points for review"
  tab.click("Similar names")
  tab.click("Merge {marrow} and {twin}")
  expect tab.texts(css(".raised")) == ["3 new conflicts"]
  expect tab.texts(css("dialog .finding header"))
    == ["Juniper Foods Ltd", "Lumen Orchard Ltd", "Saltmarsh Dairies Ltd"].map(
      it => "Conflict {it} and {tansy}"
    )
  expect tab.texts(css("dialog .finding:first-of-type :is(.node-name, .edge)"))
    == [marrow, "65%", "Juniper Foods Ltd", "55%", tansy]
  expect companies(tab) == 20

  tab.click("Merge")
  tab.click("Conflicts")
  expect companies(tab) == 19 and verdict_of(tab) == "4 conflicts, 2 points for review"
  tab.click(row(marrow))
  expect tab.texts(css(".former")) == ["Formerly {twin}, until Mar 1, 2027"]
  tab.type("As of", "2018-01-01")
  expect shareholders(tab, tansy) == ["{marrow} 55%", "Independent holders 45%"]
  expect tab.count(css("td", text: "Jan 1, 2020")) == 0

  tab.click("Undo")
  expect tab.stored(:unsent, "register") == before and tab.is_disabled("Undo")
  expect companies(tab) == 20 and tab.count(css("td", text: "Jan 1, 2020")) == 1
}

test "the record with the smaller stake can't be the one that stays" {
  set_time_limit(120s)
  (ours, second) = ("Juniper Foods Ltd", "Juniper Foods Limited")
  var register = sample_and([second])
  buy(edit register, marrow, 60, second, day: "2018-01-01")
  tab = open_on(register)
  begin_merging(tab, ours, second)
  expect tab.texts(css(".merged-record dd")) == [
    "60% {marrow}, 40% Independent holders",
    "None",
    "65% {marrow}, 35% Independent holders",
    "Client in Spoiled stock arbitration Open",
  ]
  expect refusal(tab)
    == "On Jan 1, 2018, {marrow} holds more of {ours} than of {second}, and the merge would lose that stake."

  tab.click("Swap them")
  expect alerts(tab) == [] and tab.texts(css(".raised")) == ["No new conflicts"]
  tab.click("Merge")
  expect companies(tab) == 18 and tab.texts(css(".company-header h2")) == [ours]
  expect shareholders(tab, ours) == ["{marrow} 65%", "Independent holders 35%"]
}

test "a refused merge gives its reason, whichever record would stay" {
  set_time_limit(120s)
  (kept, other, reason) = each(
    (marrow, "Yarrow Ltd", "The two are marked as different companies. Withdraw that mark first."),
    (
      "Alderwick Group plc",
      "Alderwick Capital Ltd",
      "A recorded deal gives Alderwick Group plc shares in Alderwick Capital Ltd, so they can't be one company.",
    ),
    (
      "Brightwater Marine Ltd",
      "Oakhaven Hotels Ltd",
      "They're on opposite sides of “Charter dispute”, so they can't be one company.",
    ),
    (marrow, marrow, "Choose two different records."),
  )
  var register = sample_and(["Yarrow Ltd"])
  mark_different(edit register, marrow, "Yarrow Ltd")
  tab = open_on(register)
  begin_merging(tab, other, kept)
  expect refusal(tab) == reason
  tab.click("Swap them")
  expect refusal(tab) == reason
}

test "a merge that was left waiting is refused once another tab has changed a record" {
  set_time_limit(120s)
  first = open_with_twin()
  second = open_tab("/")
  begin_merging(first, twin, marrow)
  give_former_name(second, twin, "Sorrel Lane LP")
  wait(1s)
  expect refusal(first) == changed_elsewhere
  wait(1s)
  expect companies(first) == 20 and companies(second) == 20
}

test "a tab that hasn't heard of the change is refused too" {
  set_time_limit(120s)
  tab = open_with_twin()
  begin_merging(tab, twin, marrow)
  changed =
    tab.stored(:unsent, "register")?.replace(twin, "Sorrel Lane LP") else panic("it's saved")
  tab.store(:unsent, "register", changed, is_heard: false)
  expect refusal(tab) == changed_elsewhere
}

test "merging a past client raises no conflict, and its points for review show afterward" {
  set_time_limit(120s)
  tab = open_tab("/")
  before = headlines(tab)
  begin_merging(tab, "Brightwater Marine Ltd", "Corvane Industries AG")
  expect tab.texts(css(".raised")) == ["No new conflicts"]
  tab.click("Merge")
  tab.click("Conflicts")
  expect verdict_of(tab) == "1 conflict, 4 points for review"
  expect headlines(tab).filter(it => not before.has(it)) == [
    "Review Corvane Industries AG and Pellam Sprinklers Ltd",
    "Review Corvane Industries AG and Quillon Robotics GmbH",
  ]
}
