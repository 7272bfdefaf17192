import test_tabs { BrowserTab, css, open_tab }
import ../rules/register { Register }
import ./steps { add_company, open_on, verdict_of }

with test_tabs

fn counted(tab: BrowserTab) -> Text { tab.texts(css(".unsettled")).join("") }

test "the list has each similar pair once, with its holders" {
  set_time_limit(120s)
  tab = open_tab("/")
  expect verdict_of(tab) == "1 conflict, 2 points for review"
  tab.click("Similar names")
  expect counted(tab) == "2 unsettled pairs"
  expect tab.texts(css(".record")) == [
    "Alderwick Group plc 100% Independent holders",
    "Alderwick Capital Ltd 100% Alderwick Group plc",
    "Alderwick Group plc 100% Independent holders",
    "Alderwick Logistics Ltd 100% Alderwick Group plc",
  ]

  add_company(tab, "Saltmarsh Dairy Ltd", "Independent holders")
  add_company(tab, "Juniper Holdings Ltd", "Independent holders")
  expect counted(tab) == "4 unsettled pairs"
  expect tab.texts(css(".record"))[4..] == [
    "Juniper Foods Ltd 65% Marrow Lane Partners LP, 35% Independent holders",
    "Juniper Holdings Ltd 100% Independent holders",
    "Saltmarsh Dairies Ltd 100% Juniper Foods Ltd",
    "Saltmarsh Dairy Ltd 100% Independent holders",
  ]
}

test "an empty register has no pairs" {
  tab = open_on(Register())
  tab.click("Similar names")
  expect counted(tab) == "No unsettled pairs"
    and tab.is_visible("No two records have similar names.")
}
