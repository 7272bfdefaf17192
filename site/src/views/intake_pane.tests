import test_tabs { css, open_tab }
import ./steps { headlines, propose_matter, verdict_of }

with test_tabs

test "a clear matter can be opened, and is then counted in the next check" {
  tab = open_tab("/")
  propose_matter(tab, "Fennick Textiles Ltd", "oakhaven hotels ltd")
  expect verdict_of(tab) == "Clear"
  tab.click("Open the matter…")
  tab.type("Title", "Linen supply")
  tab.click("Save")

  tab.click("New matter")
  expect tab.value("Client 1") == "" and verdict_of(tab) == ""
  propose_matter(tab, "Oakhaven Hotels Ltd", "")
  expect headlines(tab) == ["Conflict Oakhaven Hotels Ltd is on both sides"]
}

test "a client's subsidiary is caught under its former name" {
  tab = open_tab("/")
  propose_matter(tab, "Fennick Textiles Ltd", "Wexcombe Docks Ltd")
  expect headlines(tab) == [
    "Conflict Alderwick Logistics Ltd and Wexcombe Docks Ltd",
    "Review Confirm which company “Wexcombe Docks Ltd” is",
  ]
  expect tab.texts(css(".leg li")) == ["75% Northquay Ports Ltd Opponent in the proposed matter"]
  expect tab.is_disabled("Open the matter…")
}

test "a similar name or incomplete ownership is for review" {
  tab = open_tab("/")
  propose_matter(tab, "Fennick Textiles Ltd", "Oakhavn Hotels")
  expect verdict_of(tab) == "1 point for review"
  expect tab.texts(css(".reason"))
    == ["“Oakhavn Hotels” could be mistaken for Oakhaven Hotels Ltd."]

  propose_matter(tab, "Fennick Textiles Ltd", "Greyfen Minerals Ltd")
  tab.click("Open Vesper Holdings SA")
  tab.click("New matter")
  expect headlines(tab) == ["Review The ownership of Greyfen Minerals Ltd is incomplete"]
}

test "adding an unknown company doesn't clear it" {
  tab = open_tab("/")
  propose_matter(tab, "Fennick Textiles Ltd", "Tansy Dyes")
  expect headlines(tab) == ["Review “Tansy Dyes” isn't in the register"]
  tab.click("Add Tansy Dyes")
  tab.click("Add")
  expect headlines(tab) == ["Review The ownership of Tansy Dyes is incomplete"]
}

test "every name is checked, from today, whichever day is being read" {
  tab = open_tab("/")
  tab.click("Jul 1, 2027")
  propose_matter(tab, "Fennick Textiles Ltd", "Oakhaven Hotels Ltd")
  tab.click("Add another opponent")
  tab.type("Opponent 2", "Hurst Valves Ltd")
  tab.press("escape")
  expect headlines(tab) == [
    "Conflict Saltmarsh Dairies Ltd and Hurst Valves Ltd From Jul 1, 2027",
    "Review Lumen Orchard Ltd and Hurst Valves Ltd",
  ]
  tab.click("Remove opponent 2")
  expect verdict_of(tab) == "Clear"
}
