import test_tabs { css, open_tab }
import ./steps { alerts, choose, row, verdict_of }

with test_tabs

test "a register that's saved to a file can be opened again, and another file can't" {
  tab = open_tab("/")
  choose(tab, "Save to a file")
  tab.add_file("ours.json", "application/json", tab.downloads()[0].body)
  tab.add_file("other.json", "application/json", "\{}")
  choose(tab, "Start empty…")
  tab.click("Replace")
  expect tab.count(css(".company-row")) == 0

  choose(tab, "Open a file…")
  tab.drop_files(css(".drop-zone"), ["other.json"])
  expect alerts(tab) == ["That file isn't a valid register, so nothing has changed."]
  tab.drop_files(css(".drop-zone"), ["ours.json"])
  expect verdict_of(tab) == "1 conflict, 2 points for review"
}

test "an empty register drops the deal in hand, and each tab says what's missing" {
  tab = open_tab("/")
  tab.drag(row("Hurst Valves Ltd"), row("Fennick Textiles Ltd"))
  choose(tab, "Start empty…")
  tab.click("Replace")
  expect tab.texts(css(".verdict"))
    == ["No conflicts Among 0 clients and 0 opponents on Mar 1, 2027."]
  tab.click("Company")
  expect tab.is_visible("Choose a company in the outline to see who holds it.")
  tab.click("Matters")
  expect tab.is_visible("There are no matters yet.")
  tab.click("Undo")
  expect tab.count(css(".company-row")) == 18
}
