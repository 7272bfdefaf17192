import test_tabs { css, open_tab }
import ./steps { alerts, headlines, row, verdict_of }

with test_tabs

test "dragging a subsidiary to a buyer lists the new conflicts, and saves nothing yet" {
  tab = open_tab("/")
  tab.drag(row("Pellam Sprinklers Ltd"), row("Northquay Ports Ltd"))
  expect tab.value("Percent from Corvane Industries AG") == "80"
  expect verdict_of(tab) == "1 new conflict"
  expect headlines(tab) == ["Conflict Alderwick Logistics Ltd and Pellam Sprinklers Ltd"]
  expect tab.texts(css(".path :is(.node-name, .edge)"))
    == ["Alderwick Logistics Ltd", "75%", "Northquay Ports Ltd", "80%", "Pellam Sprinklers Ltd"]
  expect tab.texts(css(".ended li")) == ["Review: Lumen Orchard Ltd and Pellam Sprinklers Ltd"]
  expect tab.texts(css("[aria-level='5'] .name")) == ["Hurst Valves Ltd"]

  tab.click("Discard")
  expect verdict_of(tab) == "1 conflict, 2 points for review"
  expect tab.count(css("[aria-level='5']")) == 0
}

test "a recorded deal is still there after a reload" {
  tab = open_tab("/")
  tab.drag(row("Pellam Sprinklers Ltd"), row("Northquay Ports Ltd"))
  tab.double_click("Record deal")
  tab.reload()
  expect verdict_of(tab) == "2 conflicts, 1 point for review"
}

test "the findings follow the amount, and a wrong one can't be recorded" {
  tab = open_tab("/")
  amount = "Percent from Corvane Industries AG"
  tab.drag(row("Pellam Sprinklers Ltd"), row("Northquay Ports Ltd"))
  tab.type(amount, "20")
  expect verdict_of(tab) == "1 new point for review"
  tab.type(amount, "19.99")
  expect verdict_of(tab) == "No new conflicts"
  tab.type(amount, "80.01")
  expect alerts(tab) == ["Corvane Industries AG can sell at most 80% on that date."]
  tab.type(amount, "lots")
  tab.press("enter")
  expect tab.is_disabled("Record deal") and verdict_of(tab) == ""
}

test "shares that are promised to a later buyer can't be sold first" {
  tab = open_tab("/")
  tab.drag(row("Saltmarsh Dairies Ltd"), row("Fennick Textiles Ltd"))
  expect alerts(tab)
    == ["That would leave Juniper Foods Ltd short of the 100% that's sold on Jul 1, 2027."]
  expect tab.is_disabled("Record deal")

  tab.type("Completes on", "2027-08-01")
  tab.focus("Buyer")
  expect tab.texts(css(".lot .seller")) == ["From Corvane Industries AG"]
  expect tab.count(css(".ended li")) == 2
}

test "a conflict that waits on another deal is shown with its date" {
  tab = open_tab("/")
  tab.drag(row("Tidewell Cold Storage Ltd"), row("Corvane Industries AG"))
  expect headlines(tab) == [
    "Conflict Saltmarsh Dairies Ltd and Tidewell Cold Storage Ltd From Jul 1, 2027",
    "Review Lumen Orchard Ltd and Tidewell Cold Storage Ltd",
  ]
}

test "a buyer with untraced owners is for review" {
  tab = open_tab("/")
  tab.drag(row("Quillon Robotics GmbH"), row("Greyfen Minerals Ltd"))
  expect headlines(tab) == ["Review The ownership of Quillon Robotics GmbH is incomplete"]
  expect tab.texts(css(".reason"))
    == ["No holder is known for 60% of Vesper Holdings SA, so a tie can't be ruled out."]
}

test "dragging the company back, or pressing Escape midway, leaves no deal" {
  tab = open_tab("/")
  tab.drag(row("Quillon Robotics GmbH"), row("Fennick Textiles Ltd"))
  expect tab.is_visible("Record deal")
  tab.drag(row("Quillon Robotics GmbH"), row("Corvane Industries AG"))
  expect not tab.is_visible("Record deal")

  tab.point_at(row("Quillon Robotics GmbH"), 10.0, 10.0)
  tab.pointer_down()
  tab.point_at(row("Oakhaven Hotels Ltd"), 10.0, 10.0)
  tab.press("escape")
  tab.pointer_up()
  expect not tab.is_visible("Record deal")
}

test "a deal that raises nothing still isn't clear while its owners are untraced" {
  tab = open_tab("/")
  tab.drag(row("Fennick Textiles Ltd"), row("Greyfen Minerals Ltd"))
  expect tab.texts(css(".verdict.review strong")) == ["New conflicts can't be ruled out"]
  expect headlines(tab) == ["Review The ownership of Fennick Textiles Ltd is incomplete"]
}

test "a second drag replaces the first deal, and says so" {
  tab = open_tab("/")
  tab.drag(row("Pellam Sprinklers Ltd"), row("Northquay Ports Ltd"))
  tab.drag(row("Oakhaven Hotels Ltd"), row("Fennick Textiles Ltd"))
  expect tab.is_visible("The deal for Pellam Sprinklers Ltd was dropped without being recorded.")
  tab.click("Record deal")
  expect verdict_of(tab) == "1 conflict, 2 points for review"
}

test "moving a subsidiary to the top by the keys sells it to independent holders" {
  tab = open_tab("/")
  tab.click(row("Tidewell Cold Storage Ltd"))
  tab.press("alt+shift+left")
  expect tab.value("Buyer") == "independent"
  expect tab.texts(css(".ended li"))
    == ["Conflict: Alderwick Logistics Ltd and Tidewell Cold Storage Ltd"]
}

test "a future deal is shown on its own date, before and after it's recorded" {
  tab = open_tab("/")
  tab.drag(row("Oakhaven Hotels Ltd"), row("Fennick Textiles Ltd"))
  tab.type("Completes on", "2027-05-01")
  tab.focus("Buyer")
  expect not tab.texts(css(".top .name")).has("Oakhaven Hotels Ltd")
  tab.click("Record deal")
  expect tab.value("As of") == "2027-05-01"
  tab.click("Back to today")
  expect tab.texts(css(".top .name")).has("Oakhaven Hotels Ltd")
}
