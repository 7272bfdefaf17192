import test_tabs { BrowserTab, css, open_tab }
import ./steps { alerts, control, move, pick, read_on, row, set_threshold, verdict_of }

with test_tabs

const awaiting = "Awaiting a lawyer's review"
const decided = "Proceed with informed consent I. Okafor, Mar 1, 2027 Letters on file."

const the_pair = "Alderwick Logistics Ltd and Tidewell Cold Storage Ltd"

fn decide(
  tab: BrowserTab,
  lawyer: Str,
  pair: Str = the_pair,
  ruling: Str = "Proceed with informed consent",
) {
  tab.click("Record a decision on {pair}")
  tab.type("Lawyer", lawyer)
  tab.type("Decision", ruling)
  tab.type("Reasons", "Letters on file.")
  tab.click("Save")
}

test "a decision needs a lawyer, applies to one finding, and doesn't clear it" {
  tab = open_tab("/")
  decide(tab, " ")
  expect alerts(tab) == ["A name can't be blank."]
  tab.type("Lawyer", "I. Okafor")
  tab.click("Save")
  tab.reload()
  expect tab.texts(css(".decision p")) == [decided, awaiting, awaiting]
  expect verdict_of(tab) == "1 conflict, 2 points for review"
}

test "a decision lapses when the ownership path changes" {
  tab = open_tab("/")
  decide(tab, "I. Okafor")
  tab.drag(row("Tidewell Cold Storage Ltd"), row("Alderwick Logistics Ltd"))
  tab.click("Record deal")
  expect tab.texts(css(".conflict .decision p")) == [awaiting]
}

test "a decision lapses when the opponent joins another matter" {
  tab = open_tab("/")
  decide(tab, "I. Okafor")
  tab.click("Matters")
  tab.click("Edit Warehouse fire claim")
  pick(tab, "Opponents", "Tidewell Cold Storage Ltd")
  tab.click("Save")
  tab.click("Conflicts")
  expect tab.texts(css(".conflict .decision p")) == [awaiting]
}

fn decision_as_of(tab: BrowserTab, day: Str, pair: Str = the_pair) -> Text {
  read_on(tab, day)
  tab.texts(css(".conflict .decision:has([aria-label='Record a decision on {pair}']) p")).join("|")
}

fn sell(tab: BrowserTab, company: Str, day: Str, seller: Str, buyer: Str, percent: Str) {
  tab.click(row(company))
  tab.click("Add a stake or deal")
  tab.type("Completes on", day)
  tab.type("Buyer", buyer)
  tab.type("Percent from {seller}", percent)
  tab.click("Record deal")
}

fn strike(tab: BrowserTab, company: Str, deal: Str) {
  tab.click(row(company))
  tab.click("Strike out {deal}")
  tab.click("Strike it out")
}

const tidewell = "Tidewell Cold Storage Ltd"

fn sell_and_buy_back(tab: BrowserTab, sold_on: Str = "2027-06-01") {
  sell(tab, tidewell, sold_on, "Northquay Ports Ltd", "Independent holders", "25")
  sell(tab, tidewell, "2030-01-01", "Independent holders", "Northquay Ports Ltd", "25")
}

test "a stake that's sold and bought back needs a new decision, and each keeps to its own days" {
  set_time_limit(120s)
  tab = open_tab("/")
  decide(tab, "I. Okafor")
  sell_and_buy_back(tab)
  expect decision_as_of(tab, "2027-05-31") == decided
  expect decision_as_of(tab, "2030-01-01") == awaiting

  decide(tab, "R. Lindqvist", ruling: "Stop acting")
  tab.reload()
  expect decision_as_of(tab, "2030-01-01")
    == "Stop acting R. Lindqvist, Mar 1, 2027 Letters on file."
  expect decision_as_of(tab, "2027-05-31") == decided
}

test "a decision stays lapsed if the sale is on the day that it was recorded" {
  set_time_limit(120s)
  tab = open_tab("/")
  decide(tab, "I. Okafor")
  sell_and_buy_back(tab, sold_on: "2027-03-01")
  expect decision_as_of(tab, "2027-02-28") == decided
  expect decision_as_of(tab, "2030-01-01") == awaiting
}

test "a decision that was saved with only its own date stays lapsed" {
  set_time_limit(120s)
  tab = open_tab("/")
  decide(tab, "I. Okafor")
  sell_and_buy_back(tab)
  saved = tab.stored(:unsent, "register") else panic("it's been saved")
  earlier = saved.replace(`,"read_on":"2027-03-01","since":"2026-10-05"`, "")
  expect earlier.contains(`"note":"Letters on file.","day":"2027-03-01"}`)
  tab.store(:unsent, "register", earlier)
  tab.reload()
  expect decision_as_of(tab, "2027-05-31") == decided
  expect decision_as_of(tab, "2030-01-01") == awaiting
}

test "striking out the deals that broke a tie brings its decision back" {
  set_time_limit(120s)
  tab = open_tab("/")
  decide(tab, "I. Okafor")
  sell_and_buy_back(tab)
  strike(tab, tidewell, "25% to Northquay Ports Ltd on Jan 1, 2030")
  strike(tab, tidewell, "25% to Independent holders on Jun 1, 2027")
  expect decision_as_of(tab, "2030-01-01") == decided
}

test "a decision on a deal that's still to complete follows it to a later day" {
  set_time_limit(120s)
  (saltmarsh, pair) = ("Saltmarsh Dairies Ltd", "Saltmarsh Dairies Ltd and Pellam Sprinklers Ltd")
  tab = open_tab("/")
  read_on(tab, "2027-07-01")
  decide(tab, "I. Okafor", pair: pair)
  strike(tab, saltmarsh, "100% to Corvane Industries AG on Jul 1, 2027")
  sell(tab, saltmarsh, "2027-08-01", "Juniper Foods Ltd", "Corvane Industries AG", "100")
  expect decision_as_of(tab, "2027-08-01", pair: pair) == decided
}

test "so does one on a deal whose date is changed, and the day being read stays" {
  set_time_limit(120s)
  pair = "Saltmarsh Dairies Ltd and Pellam Sprinklers Ltd"
  tab = open_tab("/")
  read_on(tab, "2027-07-01")
  decide(tab, "I. Okafor", pair: pair)
  move(tab, "Saltmarsh Dairies Ltd", "100% to Corvane Industries AG on Jul 1, 2027", "2027-08-01")
  expect tab.value("As of") == "2027-07-01"
  expect decision_as_of(tab, "2027-07-31", pair: pair) == ""
  expect decision_as_of(tab, "2027-08-01", pair: pair) == decided
}

const stop_acting = "Stop acting R. Lindqvist, Mar 1, 2027 Letters on file."
const buying_back = "25% to Northquay Ports Ltd on Sep 1, 2027"

// Northquay sells on Jun 1 and buys back on Sep 1, and a lawyer consents to that second tie.
fn consent_to_buying_back(tab: BrowserTab) {
  sell(tab, tidewell, "2027-06-01", "Northquay Ports Ltd", "Independent holders", "25")
  sell(tab, tidewell, "2027-09-01", "Independent holders", "Northquay Ports Ltd", "25")
  read_on(tab, "2027-09-01")
  decide(tab, "I. Okafor")
}

test "a consent follows a purchase that's put off, and doesn't move back to today's tie" {
  set_time_limit(120s)
  today = each(stop_acting, awaiting)
  tab = open_tab("/")
  if today == stop_acting { decide(tab, "R. Lindqvist", ruling: "Stop acting") }
  consent_to_buying_back(tab)
  move(tab, tidewell, buying_back, "2027-10-01")
  for _ in 0..2 {
    expect ["2027-03-01", "2027-05-31", "2027-10-01"].map(day => decision_as_of(tab, day))
      == [today, today, decided]
    tab.reload()
  }

  // Today's tie now takes in the day that the lawyer was reading.
  move(tab, tidewell, "25% to Independent holders on Jun 1, 2027", "2027-09-15")
  expect ["2027-03-01", "2027-09-01", "2027-10-01"].map(day => decision_as_of(tab, day))
    == [today, today, decided]
}

test "nor does it move back if the purchase is struck out, or brought forward" {
  set_time_limit(120s)
  tab = open_tab("/")
  decide(tab, "R. Lindqvist", ruling: "Stop acting")
  consent_to_buying_back(tab)
  strike(tab, tidewell, buying_back)
  expect decision_as_of(tab, "2027-03-01") == stop_acting
  tab.click("Undo")
  move(tab, tidewell, buying_back, "2027-08-01")
  expect decision_as_of(tab, "2027-03-01") == stop_acting
  expect decision_as_of(tab, "2027-08-01") == decided
}

test "a consent covers both ties while they're one, and only its own once they part again" {
  set_time_limit(120s)
  tab = open_tab("/")
  decide(tab, "R. Lindqvist", ruling: "Stop acting")
  consent_to_buying_back(tab)
  move(tab, tidewell, buying_back, "2027-06-01")
  expect decision_as_of(tab, "2027-03-01") == decided
  move(tab, tidewell, "25% to Northquay Ports Ltd on Jun 1, 2027", "2027-10-01")
  expect decision_as_of(tab, "2027-03-01") == stop_acting
  expect decision_as_of(tab, "2027-10-01") == decided
}

test "a decision lapses while a threshold changes its verdict, and stands again afterward" {
  set_time_limit(120s)
  tab = open_tab("/")
  decide(tab, "R. Lindqvist", ruling: "Stop acting")
  set_threshold(tab, control, "55")
  expect verdict_of(tab) == "3 points for review"
  expect tab.texts(css(".decision p")) == [awaiting, awaiting, awaiting]
  set_threshold(tab, control, "50")
  tab.reload()
  expect decision_as_of(tab, "2027-03-01") == stop_acting
}
