import test_tabs { BrowserTab, css, open_tab }
import ./steps { control, headlines, propose_matter, set_threshold, verdict_of }

with test_tabs

test "the thresholds decide what's control and what's significant" {
  tab = open_tab("/")
  set_threshold(tab, control, "55")
  expect verdict_of(tab) == "3 points for review"
  expect tab.texts(css(".top .name")).has("Tidewell Cold Storage Ltd")
  set_threshold(tab, "A significant stake is at least (%)", "22.01")
  expect verdict_of(tab) == "1 point for review"
}

test "the look-back applies to a proposed matter" {
  tab = open_tab("/")
  propose_matter(tab, "Fennick Textiles Ltd", "Brightwater Marine Ltd")
  expect headlines(tab) == ["Review Brightwater Marine Ltd is on both sides"]
  set_threshold(tab, "Past clients count for (months)", "8")
  tab.click("New matter")
  expect verdict_of(tab) == "Clear"
}

test "a threshold that nobody could pass isn't applied" {
  tab = open_tab("/")
  set_threshold(tab, control, "100")
  expect verdict_of(tab) == "1 conflict, 2 points for review"
}
