import test_tabs { css, open_tab }
import ./steps { alerts, headlines, pick }

with test_tabs

test "the matters are listed with their parties" {
  tab = open_tab("/")
  tab.click("Matters")
  tab.click("Delete Picking-arm patent")
  tab.click("Delete")
  expect tab.texts(css("tbody tr")) == [
    "Charter dispute Closed Jun 22, 2026 Brightwater Marine Ltd Oakhaven Hotels Ltd",
    "Creamery refinancing Open since Jun 22, 2026 Saltmarsh Dairies Ltd",
    "Spoiled stock arbitration Open since Mar 3, 2025 Juniper Foods Ltd Tidewell Cold Storage Ltd",
    "Warehouse fire claim Open since May 13, 2024 Alderwick Logistics Ltd Pellam Sprinklers Ltd",
  ]
}

test "a half-filled matter isn't saved, and a finished one is screened" {
  tab = open_tab("/")
  tab.click("Matters")
  tab.click("Add matter")
  tab.type("Title", "Linen supply")
  tab.click("Save")
  expect alerts(tab) == ["Choose at least one client."]
  pick(tab, "Clients", "Fennick Textiles Ltd")
  tab.type("Opponents", "Bright")
  tab.focus("Title")
  tab.click("Save")
  expect alerts(tab) == ["Pick “Bright” from the list, or clear it."]
  pick(tab, "Opponents", "Brightwater Marine Ltd")
  tab.click("Save")

  tab.click("Conflicts")
  expect headlines(tab)[1] == "Review Brightwater Marine Ltd is on both sides"
  expect tab.texts(css(".path > .node .role"))
    == ["Past client in Charter dispute", "Opponent in Linen supply"]
}

test "closing a matter turns its client's conflict into a point for review" {
  tab = open_tab("/")
  tab.click("Matters")
  tab.click("Edit Warehouse fire claim")
  tab.type("Closed", "2027-02-01")
  tab.click("Save")
  tab.click("Conflicts")
  expect headlines(tab) == [
    "Review Alderwick Logistics Ltd and Tidewell Cold Storage Ltd",
    "Review Lumen Orchard Ltd and Quillon Robotics GmbH",
  ]
}
