// What the page shows when one company may have been entered twice.
import test_tabs { BrowserTab, css, open_tab }
import ./rules/helpers { buy, date, register_of, sale }
import ./rules/percent { Share }
import ./rules/register { Register }
import ./views/steps {
  add_company, headlines, open_on, propose_matter, row, sample_and, verdict_of,
}

with test_tabs

const second_record = "Marrow Lane Partners L.P."
const tansy = "Tansy Dyes Ltd"
const long_ago = "2000-01-01"
const both_records = "Marrow Lane Partners LP and Marrow Lane Partners L.P. may be the same company"

fn check_tansy(register: Register) -> BrowserTab {
  tab = open_on(register)
  propose_matter(tab, "Fennick Textiles Ltd", tansy)
  tab
}

fn first_path(tab: BrowserTab) -> List<Text> {
  tab.texts(css(".finding:first-of-type :is(.node-name, .edge)"))
}

// The headlines that set each of Marrow Lane's three clients against one opponent.
fn marrow_clients_and(opponent: Str) -> List<Text> {
  ["Juniper Foods Ltd", "Lumen Orchard Ltd", "Saltmarsh Dairies Ltd"].map(
    client => "Review {client} and {opponent}"
  )
}

test "a company under a second record of our clients' owner isn't clear" {
  set_time_limit(120s)
  tab = open_tab("/")
  add_company(tab, second_record, owner: "Independent holders")
  add_company(tab, tansy, owner: second_record)
  propose_matter(tab, "Fennick Textiles Ltd", tansy)
  expect verdict_of(tab) == "3 points for review"
  expect headlines(tab) == marrow_clients_and(tansy)
  expect tab.texts(css(".reason")).count(it => it.starts_with(both_records)) == 3
  expect first_path(tab) == [
    "Marrow Lane Partners LP",
    "65%",
    "Juniper Foods Ltd",
    "may be the same as",
    second_record,
    "100%",
    tansy,
  ]

  propose_matter(tab, "Fennick Textiles Ltd", "Oakhaven Hotels Ltd")
  expect verdict_of(tab) == "Clear"
}

test "a sale to the second record is for review, in the deal, the outline and the timeline" {
  tidewell = "Tidewell Cold Storage Ltd"
  tab = open_on(sample_and([second_record], since: long_ago))
  tab.drag(row(tidewell), row(second_record))
  expect verdict_of(tab) == "3 new points for review"
  expect headlines(tab) == marrow_clients_and(tidewell)
  expect tab.texts(css(".ended li")) == ["Conflict: Alderwick Logistics Ltd and {tidewell}"]

  tab.click("Record deal")
  expect verdict_of(tab) == "5 points for review"
  expect headlines(tab).filter(it => not marrow_clients_and(tidewell).has(it)) == [
    "Review Lumen Orchard Ltd and Pellam Sprinklers Ltd",
    "Review Lumen Orchard Ltd and Quillon Robotics GmbH",
  ]
  expect tab.texts(css(".company-row:has(.flag.review) .name")).sorted() == [
    "Juniper Foods Ltd",
    "Lumen Orchard Ltd",
    "Pellam Sprinklers Ltd",
    "Quillon Robotics GmbH",
    "Saltmarsh Dairies Ltd",
    tidewell,
  ]
  expect tab.texts(css(".top .name")).count(it => it.starts_with("Marrow")) == 2
  expect tab.attribute(css(".stop.review [aria-pressed=true]"), "data-tip")
      ?.ends_with(". 5 points for review.")
    == true
}

test "an owner with a name like a subsidiary's former one is for review" {
  var register = sample_and([second_record, tansy, "Wexcombe Docks Limited"], since: long_ago)
  buy(edit register, "Wexcombe Docks Limited", 100, tansy)
  tab = check_tansy(register)
  expect verdict_of(tab) == "1 point for review"
  expect headlines(tab) == ["Review Alderwick Logistics Ltd and Tansy Dyes Ltd"]
  expect tab.texts(css(".reason")) == [
    "Northquay Ports Ltd (formerly Wexcombe Docks Ltd) and Wexcombe Docks Limited may be the same company, and are taken as one here. Alderwick Logistics Ltd controls Tansy Dyes Ltd.",
  ]
  expect tab.texts(css(".edge")) == ["75%", "may be the same as", "100%"]
}

fn tansy_held(by_first: Share?, by_second: Share?) -> Register {
  var register = sample_and([second_record, tansy], since: long_ago)
  if by_first is some(share) { buy(edit register, "Marrow Lane Partners LP", share, tansy) }
  if by_second is some(share) { buy(edit register, second_record, share, tansy) }
  register
}

test "the two records' stakes add up to a significant one" {
  tab = check_tansy(tansy_held(15, 5))
  expect verdict_of(tab) == "3 points for review"
  expect headlines(tab) == marrow_clients_and(tansy)
  expect first_path(tab)[3]
    == "20% combined without control 15% Marrow Lane Partners LP + 5% {second_record}, if Marrow Lane Partners LP is {second_record}"
}

test "a significant stake that's all the second record's shows the guess too" {
  expect first_path(check_tansy(tansy_held(none, 20)))[3]
    == "20% without control 20% {second_record}, if Marrow Lane Partners LP is {second_record}"
}

test "two stakes that fall short together are clear" {
  expect verdict_of(check_tansy(tansy_held(15, 4.99))) == "Clear"
}

test "a conflict that needs no guess gets no point for review" {
  expect verdict_of(check_tansy(tansy_held(100, none))) == "3 conflicts"
}

test "a lawyer can decide a point that rests on a guess" {
  tab = open_on(sample_and([second_record], since: long_ago))
  tab.drag(row("Tidewell Cold Storage Ltd"), row(second_record))
  tab.click("Record deal")
  tab.click("Record a decision on Juniper Foods Ltd and Tidewell Cold Storage Ltd")
  tab.type("Lawyer", "I. Okafor")
  tab.type("Decision", "No action is needed")
  tab.click("Save")
  tab.reload()
  expect tab.texts(css(".finding:has(.decision b) h3"))
    == ["Juniper Foods Ltd and Tidewell Cold Storage Ltd"]
  expect verdict_of(tab) == "5 points for review"
}

test "a recorded stake that a guess would turn into control is one point, with both paths" {
  tab = check_tansy(tansy_held(30, 21))
  expect headlines(tab) == marrow_clients_and(tansy)
  expect tab.texts(css(".finding:first-of-type .reason")) == [
    "The family of Marrow Lane Partners LP has a stake in Tansy Dyes Ltd that reaches the firm's 20% threshold.",
    "{both_records}, which could put both sides in one family.",
  ]
  expect tab.texts(css(".finding:first-of-type .edge > span"))
    == ["65%", "30% without control", "65%", "51% combined"]
}

test "a name that begins with its legal form is for review, like one that ends with it" {
  set_time_limit(120s)
  name = each("SAS Corvane", "Corvane SAS")
  tab = open_on(sample_and([name]))
  propose_matter(tab, name, "Oakhaven Hotels Ltd")
  expect verdict_of(tab) == "3 points for review"
  expect headlines(tab).sorted() == [
    "Review Confirm which company “{name}” is",
    "Review {name} and Pellam Sprinklers Ltd",
    "Review {name} and Quillon Robotics GmbH",
  ]
  propose_matter(tab, "Fennick Textiles Ltd", "Oakhaven Hotels Ltd")
  expect verdict_of(tab) == "Clear"
}

test "two records that differ in a leading or a spaced legal form are a similar pair" {
  set_time_limit(120s)
  (client, opponent, verdict, unsettled) = each(
    ("SAS Alder", "EURL Alder", "3 points for review", "1 unsettled pair"),
    ("K. L. M. N. V.", "KLM Ltd", "3 points for review", "1 unsettled pair"),
    ("A. B. C. S. A.", "ABC S.A.", "3 points for review", "1 unsettled pair"),
    ("SAS Alder", "SAS Birch", "Clear", "No unsettled pairs"),
  )
  tab = open_on(register_of([client, opponent]))
  propose_matter(tab, client, opponent)
  expect verdict_of(tab) == verdict
  tab.click("Similar names")
  expect tab.texts(css(".unsettled")) == [unsettled]
}
