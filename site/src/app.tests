import test_tabs { open_tab }
import ./views/steps { row, verdict_of }

with test_tabs

test "a change can be undone and redone" {
  tab = open_tab("/")
  expect tab.is_disabled("Undo")
  tab.drag(row("Pellam Sprinklers Ltd"), row("Northquay Ports Ltd"))
  tab.click("Record deal")
  tab.press("ctrl+z")
  expect verdict_of(tab) == "1 conflict, 2 points for review" and tab.is_disabled("Undo")
  tab.click("Redo")
  expect verdict_of(tab) == "2 conflicts, 1 point for review"
}

test "random use doesn't break the page" {
  set_time_limit(120s)
  tab = open_tab("/")
  tab.drag(row("Tidewell Cold Storage Ltd"), row("Juniper Foods Ltd"))
  tab.run_random_steps(60)
}
