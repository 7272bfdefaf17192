import test_tabs { BrowserTab, css, open_tab }
import ./steps { alerts, pick, row, verdict_of }

with test_tabs

const awaiting = "Awaiting a lawyer's review"
const decided = "Proceed with informed consent I. Okafor, Mar 1, 2027 Letters on file."

fn decide(tab: BrowserTab, lawyer: Str) {
  tab.click("Record a decision on Alderwick Logistics Ltd and Tidewell Cold Storage Ltd")
  tab.type("Lawyer", lawyer)
  tab.type("Decision", "Proceed with informed consent")
  tab.type("Reasons", "Letters on file.")
  tab.click("Save")
}

test "a decision needs a lawyer, applies to one finding, and doesn't clear it" {
  tab = open_tab("/")
  decide(tab, " ")
  expect alerts(tab) == ["A name can't be blank."]
  tab.type("Lawyer", "I. Okafor")
  tab.click("Save")
  tab.reload()
  expect tab.texts(css(".decision p")) == [decided, awaiting, awaiting]
  expect verdict_of(tab) == "1 conflict, 2 points for review"
}

test "a decision lapses when the ownership path changes" {
  tab = open_tab("/")
  decide(tab, "I. Okafor")
  tab.drag(row("Tidewell Cold Storage Ltd"), row("Alderwick Logistics Ltd"))
  tab.click("Record deal")
  expect tab.texts(css(".conflict .decision p")) == [awaiting]
}

test "a decision lapses when the opponent joins another matter" {
  tab = open_tab("/")
  decide(tab, "I. Okafor")
  tab.click("Matters")
  tab.click("Edit Warehouse fire claim")
  pick(tab, "Opponents", "Tidewell Cold Storage Ltd")
  tab.click("Save")
  tab.click("Conflicts")
  expect tab.texts(css(".conflict .decision p")) == [awaiting]
}
