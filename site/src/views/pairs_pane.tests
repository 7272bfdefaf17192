import test_tabs { BrowserTab, css, open_tab, wait }
import ../rules/helpers { buy }
import ../rules/register { Register }
import ./steps {
  add_company, alerts, changed_elsewhere, choose, give_former_name, headlines, open_on,
  propose_matter, sample_and, verdict_of,
}

with test_tabs

fn counted(tab: BrowserTab) -> Text { tab.texts(css(".unsettled")).join("") }

test "the list has each similar pair once, with its holders" {
  set_time_limit(120s)
  tab = open_tab("/")
  expect verdict_of(tab) == "1 conflict, 2 points for review"
  tab.click("Similar names")
  expect counted(tab) == "2 unsettled pairs"
  expect tab.texts(css(".record")) == [
    "Alderwick Group plc 100% Independent holders",
    "Alderwick Capital Ltd 100% Alderwick Group plc",
    "Alderwick Group plc 100% Independent holders",
    "Alderwick Logistics Ltd 100% Alderwick Group plc",
  ]

  add_company(tab, "Saltmarsh Dairy Ltd", owner: "Independent holders")
  add_company(tab, "Juniper Holdings Ltd", owner: "Independent holders")
  expect counted(tab) == "4 unsettled pairs"
  expect tab.texts(css(".record"))[4..] == [
    "Juniper Foods Ltd 65% Marrow Lane Partners LP, 35% Independent holders",
    "Juniper Holdings Ltd 100% Independent holders",
    "Saltmarsh Dairies Ltd 100% Juniper Foods Ltd",
    "Saltmarsh Dairy Ltd 100% Independent holders",
  ]
}

test "an empty register has no pairs" {
  tab = open_on(Register())
  tab.click("Similar names")
  expect counted(tab) == "No unsettled pairs"
    and tab.is_visible("No two records have similar names.")
}

test "two names are a pair, or not, however their legal forms are placed and spelled" {
  set_time_limit(120s)
  (first, second, expected) = each(
    ("N. V. K. L. M. S. A.", "KLM Cargo Ltd", "1 unsettled pair"),
    ("Co-op Foods Ltd", "Coop Foods Europe SAS", "1 unsettled pair"),
    ("SAS Group", "SAS Cargo Ltd", "1 unsettled pair"),
    ("EURL Alder Dairies", "Alder Dairy Farms Ltd", "1 unsettled pair"),
    ("London Zoo Ltd", "LondonZoo plc", "1 unsettled pair"),
    ("De Marsh Ltd", "Marsh Foods Ltd", "No unsettled pairs"),
    ("N.V. Elm", "N.V. Elk", "No unsettled pairs"),
  )
  tab = open_on(Register())
  for name in [first, second] { add_company(tab, name, owner: "Independent holders") }

  tab.click("Similar names")
  expect counted(tab) == expected
}

const marrow = "Marrow Lane Partners LP"
const yarrow = "Yarrow Ltd"
const narrow = "Narrow Ltd"
const tansy = "Tansy Dyes Ltd"

fn sign(tab: BrowserTab) {
  tab.type("Your name", "R. Amin")
  tab.type("Reason", "Other company numbers")
  tab.click("Mark")
}

fn begin_marking(tab: BrowserTab, other: Str) {
  tab.click("Similar names")
  tab.click("Mark {marrow} and {other} as different")
}

fn check(tab: BrowserTab, opponent: Str = tansy) -> Text {
  propose_matter(tab, "Fennick Textiles Ltd", opponent)
  verdict_of(tab)
}

// Each of these companies owns all of the next.
fn open_with_chain(chain: [Str]) -> BrowserTab {
  var register = sample_and(chain)
  for at in 1..chain.size {
    buy(edit register, chain[at - 1], 100, chain[at], day: "2018-01-01")
  }

  open_on(register)
}

test "several pairs are marked at once, and one Undo brings them back" {
  set_time_limit(120s)
  tab = open_tab("/")
  tab.click("Similar names")
  expect tab.is_disabled("Mark the selected as different…")
  tab.click(css(".pairs thead input[type=checkbox]"))
  tab.click("Mark the selected as different…")
  sign(tab)
  expect counted(tab) == "No unsettled pairs" and tab.count(css(".pairs input:checked")) == 0
  expect tab.texts(css(".mark")) == List.filled(2, "R. Amin, Mar 1, 2027 Other company numbers")
  tab.click("Undo")
  expect counted(tab) == "2 unsettled pairs" and tab.is_disabled("Undo")
}

test "on a narrow screen, the box that ticks every pair has a label, and lines up with theirs" {
  set_time_limit(120s)
  tab = open_tab("/")
  tab.resize(each(390, 768), 800)
  tab.click("Similar names")
  boxes = tab.bounding_boxes(css(".pairs input"))
  expect boxes.map(it => it.x) == List.filled(3, boxes[0].x)
  tab.click(css("label", text: "Select all rows shown"))
  tab.click("Mark the selected as different…")
  expect tab.count(css(".marking li")) == 2
}

test "all of one company's pairs are marked at once, and then come last" {
  set_time_limit(120s)
  tab = open_with_chain([yarrow, tansy])
  tab.click("Similar names")
  tab.type("Pairs of", "Alderwick Group plc")
  tab.click("Mark all of its pairs as different…")
  sign(tab)
  tab.type("Pairs of", "All companies")
  expect counted(tab) == "1 unsettled pair"
  expect tab.texts(css(".settling .badge"))
    == ["Unsettled", "Different companies", "Different companies"]
  expect tab.texts(css(".record .link"))[..2] == [marrow, yarrow]
}

test "a mark clears the check until it's withdrawn, and is kept with the register" {
  set_time_limit(120s)
  tab = open_with_chain([yarrow, tansy])
  expect check(tab) == "3 points for review"
  expect headlines(tab) == ["Juniper Foods Ltd", "Lumen Orchard Ltd", "Saltmarsh Dairies Ltd"].map(
    it => "Review {it} and {tansy}"
  )

  begin_marking(tab, yarrow)
  tab.type("Your name", "R. Amin")
  tab.click("Mark")
  expect alerts(tab) == ["Give a reason."] and tab.is_disabled("Undo")
  sign(tab)
  expect check(tab) == "Clear"
  tab.reload()
  expect check(tab) == "Clear"

  choose(tab, "Save to a file")
  tab.add_file("ours.json", "application/json", tab.downloads()[0].text())
  choose(tab, "Start empty…")
  tab.click("Replace")
  choose(tab, "Open a file…")
  tab.drop_files(css(".drop-zone"), ["ours.json"])
  expect check(tab) == "Clear"

  tab.click("Similar names")
  tab.click("Withdraw the mark on {marrow} and {yarrow}")
  expect check(tab) == "3 points for review"
  tab.click("Undo")
  expect verdict_of(tab) == "Clear"
}

test "a mark doesn't cover other typed names, or a name that's added later" {
  set_time_limit(120s)
  tab = open_with_chain([yarrow, tansy])
  begin_marking(tab, yarrow)
  sign(tab)
  expect check(tab, opponent: yarrow) == "Clear"
  expect check(tab, opponent: "Barrow Ltd") == "4 points for review"

  give_former_name(tab, yarrow, "Marrow Ltd")
  expect check(tab) == "3 points for review"
  tab.click("Similar names")
  expect counted(tab) == "3 unsettled pairs"
  expect tab.is_visible("A name has been added since this mark.")

  begin_marking(tab, yarrow)
  expect tab.texts(css(".marking li")) == ["{marrow} and {yarrow} (formerly Marrow Ltd)"]
  sign(tab)
  expect check(tab) == "Clear"
}

test "another guess that ties the same parties shows once the first is marked" {
  set_time_limit(120s)
  tab = open_with_chain([yarrow, narrow, tansy])
  begin_marking(tab, yarrow)
  sign(tab)
  expect check(tab) == "3 points for review"
  expect tab.texts(css(".reason")).map(it => it.starts_with("{marrow} and {narrow} may be"))
    == [true, true, true]

  begin_marking(tab, narrow)
  sign(tab)
  expect tab.is_visible("Mark {yarrow} and {narrow} as different")
  expect check(tab) == "Clear"
}

test "a pair isn't marked if another tab has changed a record since the form opened" {
  set_time_limit(120s)
  first = open_with_chain([yarrow, tansy])
  second = open_tab("/")
  begin_marking(first, yarrow)
  give_former_name(second, yarrow, "Marrow Ltd")
  wait(1s)
  sign(first)
  expect alerts(first) == [changed_elsewhere]
  wait(1s)
  expect check(second) == "3 points for review"
}

test "a point that rests on a pair leads to it" {
  set_time_limit(120s)
  tab = open_with_chain([yarrow, tansy])
  expect tab.count(css(".settle")) == 0
  _ = check(tab)
  expect tab.texts(css(".settle")) == List.filled(3, "Settle {marrow} and {yarrow}")
  tab.click(css(".finding:first-of-type .settle"))
  expect tab.texts(css(".record .link")) == [marrow, yarrow]
  tab.click("Show all pairs")
  expect tab.count(css(".records")) == 3
}

test "the whole list shows once another register is opened" {
  set_time_limit(120s)
  tab = open_tab("/")
  tab.click("Similar names")
  tab.type("Pairs of", "Alderwick Capital Ltd")
  expect tab.count(css(".records")) == 1
  choose(tab, "Load the sample…")
  tab.click("Replace")
  expect tab.count(css(".records")) == 2
}
