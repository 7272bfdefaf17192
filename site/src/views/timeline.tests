import test_tabs { css, open_tab, wait }

with test_tabs

test "the timeline shows when each conflict arose" {
  tab = open_tab("/")
  expect tab.texts(css(".stop")) == [
    "May 13, 2024 Warehouse fire claim opens, and 1 more",
    "Mar 3, 2025 Spoiled stock arbitration opens, and 1 more",
    "Feb 16, 2026 Corvane Industries AG buys 22% of Lumen Orchard Ltd",
    "Jun 22, 2026 Charter dispute closes, and 1 more",
    "Oct 5, 2026 1 Northquay Ports Ltd buys 25% of Tidewell Cold Storage Ltd",
    "Today 1",
    "Jul 1, 2027 3 Corvane Industries AG buys 100% of Saltmarsh Dairies Ltd",
  ]
  expect tab.texts(css(".stop.clear .when")) == ["May 13, 2024"]

  // Alderwick Capital already had 30% of Tidewell when Tidewell became an opponent.
  expect tab.texts(css(".stop.review .when")) == ["Mar 3, 2025", "Feb 16, 2026", "Jun 22, 2026"]
}

test "the outline and the conflicts follow the date" {
  tab = open_tab("/")
  tab.click("Jul 1, 2027")
  expect tab.value("As of") == "2027-07-01"
  expect tab.texts(css(".verdict strong")) == ["3 conflicts, 2 points for review"]

  tab.type("As of", "2026-10-04")
  tab.press("enter")
  expect tab.texts(css(".verdict strong")) == ["3 points for review"]
  expect tab.texts(css(".top .name")).has("Tidewell Cold Storage Ltd")

  tab.click("Back to today")
  expect not tab.texts(css(".top .name")).has("Tidewell Cold Storage Ltd")
}

test "earlier days are a page away" {
  tab = open_tab("/")
  expect tab.is_disabled("Later")
  tab.click("Earlier")
  expect tab.texts(css(".stop .when")) == ["Jan 1, 2018"] and tab.is_disabled("Earlier")
  tab.click("Later")
  expect tab.value("As of") == "2024-05-13"
}

test "a page that's left open moves on to the next day" {
  set_time_limit(120s)
  tab = open_tab("/")
  wait(16h)
  expect tab.value("As of") == "2027-03-02"
}
