// What the page does while the saved register can't be read.
import test_tabs { BrowserTab, css, open_tab }
import ./views/steps { alerts, choose, verdict_of }

with test_tabs

const warning = "The saved register can't be read, so nothing can be checked or changed."

fn saved(tab: BrowserTab) -> Text {
  tab.stored(:unsent, "register") else panic("nothing is saved")
}

fn add_company(tab: BrowserTab, name: Str) {
  tab.click("Add company")
  tab.type("Name", name)
  tab.click("Add")
}

// Saves the sample with one more company, and opens the page with the last character cut off.
fn open_damaged() -> BrowserTab {
  tab = open_tab("/")
  add_company(tab, "Tansy Dyes Ltd")
  whole = saved(tab)
  tab.store(:unsent, "register", whole[..whole.size - 1])
  tab.reload()
  tab
}

fn expect_only_the_warning(tab: BrowserTab) {
  expect tab.count(css(".company-row, .verdict, .timeline, [role=tab], form, dialog")) == 0
  expect alerts(tab) == [warning]
  expect tab.is_disabled("Undo") and tab.is_disabled("Redo")
}

test "a register that can't be read shows a warning, and no company or verdict" {
  set_time_limit(120s)
  tab = open_damaged()
  damaged = saved(tab)
  expect_only_the_warning(tab)
  tab.reload()
  tab.reload()
  expect_only_the_warning(tab)
  expect saved(tab) == damaged
}

test "the unreadable text can be downloaded, and opened once it's repaired" {
  set_time_limit(120s)
  tab = open_damaged()
  damaged = saved(tab)
  tab.click("Download the unreadable text")
  expect tab.downloads().map(it => it.text()) == [damaged]

  tab.add_file("damaged.json", "application/json", damaged)
  tab.add_file("repaired.json", "application/json", "{damaged}}")
  choose(tab, "Open a file…")
  tab.drop_files(css(".drop-zone"), ["damaged.json"])
  expect alerts(tab) == [warning, "That file isn't a valid register, so nothing has changed."]
  expect saved(tab) == damaged

  tab.drop_files(css(".drop-zone"), ["repaired.json"])
  expect tab.count(css(".company-row")) == 19
  expect verdict_of(tab) == "1 conflict, 2 points for review"
  expect alerts(tab) == [] and tab.is_disabled("Undo")
  expect saved(tab) == "{damaged}}"
}

test "starting empty asks first, and Undo doesn't then bring the sample" {
  set_time_limit(120s)
  tab = open_damaged()
  damaged = saved(tab)
  choose(tab, "Start empty…")
  tab.click("Cancel")
  expect_only_the_warning(tab)
  expect saved(tab) == damaged

  choose(tab, "Start empty…")
  tab.click("Replace")
  expect tab.is_disabled("Undo")
  tab.press("ctrl+z")
  tab.reload()
  expect alerts(tab) == [] and verdict_of(tab) == "No conflicts"
  expect tab.count(css(".company-row")) == 0
}
