// What happens when two browser tabs work on one register.
import test_tabs { css, open_tab, wait }
import ./views/steps { alerts, changed_elsewhere, pick, row, verdict_of }

with test_tabs

test "two tabs can't sell the same shares, or undo each other's work" {
  set_time_limit(120s)
  first = open_tab("/")
  second = open_tab("/")
  second.click(row("Hurst Valves Ltd"))
  second.click("Remove")
  second.drag(row("Quillon Robotics GmbH"), row("Fennick Textiles Ltd"))
  second.type("Percent from Corvane Industries AG", "60")
  expect second.is_enabled("Record deal") and second.is_enabled("Undo")

  first.drag(row("Quillon Robotics GmbH"), row("Oakhaven Hotels Ltd"))
  first.click("Record deal")
  wait(1s)
  expect second.is_disabled("Record deal") and second.is_disabled("Undo")
  expect first.count(css(".company-row")) == 17
}

test "a form that was left open doesn't drop an opponent that another tab has added" {
  set_time_limit(120s)
  (first, second) = (open_tab("/"), open_tab("/"))
  for tab in [first, second] {
    tab.click("Matters")
    tab.click("Edit Creamery refinancing")
  }

  pick(second, "Opponents", "Juniper Foods Ltd")
  second.click("Save")
  second.click("Conflicts")
  wait(1s)
  first.type("Title", "Creamery loan")
  first.click("Save")
  wait(1s)
  expect verdict_of(second) == "4 conflicts, 2 points for review"
  expect alerts(first) == [changed_elsewhere]
}

test "a question that was left open doesn't delete a matter that another tab has changed" {
  set_time_limit(120s)
  (first, second) = (open_tab("/"), open_tab("/"))
  first.click("Matters")
  first.click("Delete Creamery refinancing")

  second.click("Matters")
  second.click("Edit Creamery refinancing")
  pick(second, "Opponents", "Juniper Foods Ltd")
  second.click("Save")
  wait(1s)
  first.click("Delete")
  expect first.is_visible(changed_elsewhere) and first.is_visible("Creamery refinancing")
  wait(1s)
  for tab in [first, second] {
    tab.click("Conflicts")
    expect verdict_of(tab) == "4 conflicts, 2 points for review"
  }
}

test "a form that was left open doesn't drop a former name that another tab has added" {
  set_time_limit(120s)
  (first, second) = (open_tab("/"), open_tab("/"))
  for tab in [first, second] {
    tab.click(row("Hurst Valves Ltd"))
    tab.click("Edit names")
  }

  second.click("Add a former name")
  second.type("Former name 1", "Tansy Taps Ltd")
  second.click("Save")
  wait(1s)
  first.type("Current name", "Hurst Valves plc")
  first.click("Save")
  wait(1s)
  expect second.texts(css(".former")) == ["Formerly Tansy Taps Ltd, until Mar 1, 2027"]
  expect alerts(first) == [changed_elsewhere]
}
