// What the page does while the saved register can't be read.
import test_tabs { BrowserTab, css, open_tab, role, wait }
import ./views/steps {
  add_company, alerts, choose, headlines, open_on, row, sample_and, verdict_of,
}

with test_tabs

const warning = "The saved register can't be read, so nothing can be checked or changed."

fn saved(tab: BrowserTab) -> Text {
  tab.stored(:unsent, "register") else panic("nothing is saved")
}

// Saves the sample with one more company, and opens the page with the last character cut off.
fn open_damaged() -> BrowserTab {
  tab = open_tab("/")
  add_company(tab, "Tansy Dyes Ltd")
  whole = saved(tab)
  tab.store(:unsent, "register", whole[..whole.size - 1])
  tab.reload()
  tab
}

fn expect_only_the_warning(tab: BrowserTab) {
  expect tab.count(css(".company-row, .verdict, .timeline, [role=tab], form, dialog")) == 0
  expect alerts(tab) == [warning]
  expect tab.is_disabled("Undo") and tab.is_disabled("Redo")
}

test "a register that can't be read shows a warning, and no company or verdict" {
  set_time_limit(120s)
  tab = open_damaged()
  damaged = saved(tab)
  expect_only_the_warning(tab)
  tab.reload()
  tab.reload()
  expect_only_the_warning(tab)
  expect saved(tab) == damaged
}

test "the unreadable text can be downloaded, and opened once it's repaired" {
  set_time_limit(120s)
  tab = open_damaged()
  damaged = saved(tab)
  tab.click("Download the unreadable text")
  expect tab.downloads().map(it => it.text()) == [damaged]

  tab.add_file("damaged.json", "application/json", damaged)
  tab.add_file("repaired.json", "application/json", "{damaged}}")
  choose(tab, "Open a file…")
  tab.drop_files(css(".drop-zone"), ["damaged.json"])
  expect alerts(tab) == [warning, "That file isn't a valid register, so nothing has changed."]
  expect saved(tab) == damaged

  tab.drop_files(css(".drop-zone"), ["repaired.json"])
  expect tab.count(css(".company-row")) == 19
  expect verdict_of(tab) == "1 conflict, 2 points for review"
  expect alerts(tab) == [] and tab.is_disabled("Undo")
  expect saved(tab) == "{damaged}}"
}

test "starting empty asks first, and Undo doesn't then bring the sample" {
  set_time_limit(120s)
  tab = open_damaged()
  damaged = saved(tab)
  choose(tab, "Start empty…")
  tab.click("Cancel")
  expect_only_the_warning(tab)
  expect saved(tab) == damaged

  choose(tab, "Start empty…")
  tab.click("Replace")
  expect tab.is_disabled("Undo")
  tab.press("ctrl+z")
  tab.reload()
  expect alerts(tab) == [] and verdict_of(tab) == "No conflicts"
  expect tab.count(css(".company-row")) == 0
}

// Every way in which the page writes the register.
type Edit =
  | add_company
  | rename
  | remove_company
  | record_deal
  | strike_deal
  | redate_deal
  | save_matter
  | delete_matter
  | set_thresholds
  | decide
  | mark
  | withdraw_mark
  | merge
  | undo
  | redo
  | start_empty
  | load_sample

const alderwicks = "Alderwick Group plc and Alderwick Capital Ltd"

// Takes all but an edit's last step, and returns the button for that.
fn begin(tab: BrowserTab, wanted: Edit) -> Text {
  steps: List<Text> = match wanted {
    :add_company => ["Add company", "Add"]
    :rename => [row("Hurst Valves Ltd"), "Edit names", "Save"]
    :remove_company => [row("Hurst Valves Ltd"), "Remove"]
    :record_deal => [row("Vesper Holdings SA"), "Say who holds the 60%", "Record deal"]
    :strike_deal => [
      row("Tidewell Cold Storage Ltd"),
      "Strike out 25% to Northquay Ports Ltd on Oct 5, 2026",
      "Strike it out",
    ]
    :redate_deal => [
      row("Tidewell Cold Storage Ltd"),
      "Change the date of 25% to Northquay Ports Ltd on Oct 5, 2026",
      "Save",
    ]
    :save_matter => ["Matters", "Edit Creamery refinancing", "Save"]
    :delete_matter => ["Matters", "Delete Creamery refinancing", "Delete"]
    :set_thresholds => ["Thresholds", "Apply"]
    :decide => [
      "Conflicts",
      "Record a decision on Lumen Orchard Ltd and Pellam Sprinklers Ltd",
      "Save",
    ]
    :mark => ["Similar names", "Mark {alderwicks} as different", "Mark"]
    :withdraw_mark => {
      tab.click(begin(tab, :mark))
      ["Withdraw the mark on {alderwicks}"]
    }
    :merge => [row("Fennick Textiles Ltd"), "Merge with another…", "Merge"]
    :undo => ["Undo"]
    :redo => ["Undo", "Redo"]
    :start_empty => ["Register", "Start empty…", "Replace"]
    :load_sample => ["Register", "Load the sample…", "Replace"]
  }

  for step in steps[..steps.size - 1] { tab.click(step) }
  match wanted {
    :add_company => tab.type("Name", "Woad Works Ltd")
    :rename => tab.type("Current name", "Woad Works Ltd")
    :record_deal => tab.type("Buyer", "Independent holders")
    :redate_deal => tab.type("Completes on", "2027-04-01")
    :save_matter => tab.type("Title", "Creamery loan")
    :set_thresholds => tab.type("Control is more than (%)", "49.99")
    :decide => {
      tab.type("Lawyer", "I. Okafor")
      tab.type("Decision", "Stop acting")
    }
    :mark => {
      tab.type("Your name", "R. Amin")
      tab.type("Reason", "A subsidiary")
    }
    :merge => tab.type("Record that goes", "Oakhaven Hotels Ltd")
    else => {}
  }

  copy steps[steps.size - 1]
}

// A tab that's frozen doesn't hear of a write, so its last button can still be pressed.
test "no edit that's under way writes over a register that has become unreadable" {
  set_time_limit(240s)
  (wanted, is_heard) = (each(Edit.all), each(true, false))
  tab = open_tab("/")
  add_company(tab, "Tansy Dyes Ltd")
  whole = saved(tab)
  last_button = begin(tab, wanted)
  damaged = whole[..whole.size - 1]
  tab.store(:unsent, "register", damaged, is_heard: is_heard)
  if not is_heard { tab.click(last_button) }
  tab.press("ctrl+z")
  tab.press("ctrl+shift+z")
  expect saved(tab) == damaged
  expect_only_the_warning(tab)

  // Once another tab has put a register there, nothing is left of the edit.
  tab.store(:unsent, "register", whole)
  expect tab.count(css(".company-row")) == 19 and alerts(tab) == []
  expect tab.count(css("dialog, .terms")) == 0
}

test "a saved text is unreadable wherever it's cut, and if it breaks a rule" {
  set_time_limit(120s)
  tab = open_tab("/")
  add_company(tab, "Tansy Dyes Ltd")
  whole = saved(tab)
  broken = [
    whole.replace("Tansy Dyes Ltd", "Hurst Valves Ltd"),
    whole.replace(`"share":25.00`, `"share":75.00`),
    " Zürich\r\n\"𝔘\" ",
  ]
  for at, damaged in List.filled_by(4, part => Text(whole[..whole.size * part / 4])) + broken {
    tab.store(:unsent, "register", damaged)
    tab.reload()
    expect_only_the_warning(tab)
    wait(1s)
    tab.click("Download the unreadable text")
    expect tab.downloads()[at].text() == damaged and saved(tab) == damaged
  }
}

test "each way of replacing an unreadable register says so first, and can't be undone" {
  set_time_limit(120s)
  (item, companies) = each(("Open a file…", 19), ("Start empty…", 0), ("Load the sample…", 18))
  tab = open_damaged()
  tab.add_file("repaired.json", "application/json", "{saved(tab)}}")
  tab.click("Register")
  expect tab.texts(role(:menuitem)) == ["Open a file…", "Start empty…", "Load the sample…"]
  tab.click(item)
  expect tab.is_visible(
    "This replaces the saved register that can't be read. Undo won't bring it back, so download its text first."
  )
  if item == "Open a file…" {
    tab.drop_files(css(".drop-zone"), ["repaired.json"])
  } else {
    tab.click("Replace")
  }

  expect tab.is_disabled("Undo")
  tab.reload()
  expect alerts(tab) == [] and tab.count(css(".company-row")) == companies
}

test "a file isn't opened over damage that the page hadn't warned of" {
  set_time_limit(120s)
  tab = open_tab("/")
  add_company(tab, "Tansy Dyes Ltd")
  tab.add_file("ours.json", "application/json", saved(tab))
  choose(tab, "Open a file…")
  tab.store(:unsent, "register", "damaged", is_heard: false)
  tab.drop_files(css(".drop-zone"), ["ours.json"])
  expect_only_the_warning(tab)
  expect saved(tab) == "damaged"

  // Nor can Undo reach the sample, which was there before the damage.
  choose(tab, "Open a file…")
  tab.drop_files(css(".drop-zone"), ["ours.json"])
  expect tab.count(css(".company-row")) == 19 and tab.is_disabled("Undo")
}

test "the warning stays if the browser has no room for another register" {
  set_time_limit(120s)
  tab = open_damaged()
  damaged = saved(tab)
  tab.set_storage_full(true)
  choose(tab, "Load the sample…")
  tab.click("Replace")
  expect tab.is_visible("The saved register can't be read, and hasn't been changed.")
  expect_only_the_warning(tab)
  expect saved(tab) == damaged
}

test "a register that another tab has just repaired comes back with Undo" {
  set_time_limit(120s)
  tab = open_damaged()
  choose(tab, "Start empty…")
  is_heard = each(true, false)
  tab.store(:unsent, "register", "{saved(tab)}}", is_heard: is_heard)
  if not is_heard {
    tab.click("Replace")
    expect tab.is_visible(
      "Another tab has just saved a register that can be read, so it hasn't been replaced."
    )
  }

  tab.click("Replace")
  tab.click("Undo")
  expect tab.count(css(".company-row")) == 19 and tab.is_disabled("Undo")
}

test "a tab whose last save failed keeps its work, but doesn't write over damage" {
  set_time_limit(120s)
  tab = open_tab("/")
  add_company(tab, "Tansy Dyes Ltd")
  tab.set_storage_full(true)
  add_company(tab, "Woad Works Ltd")
  tab.set_storage_full(false)
  tab.store(:unsent, "register", "damaged")
  tab.press("ctrl+z")
  add_company(tab, "Madder Mills Ltd")
  expect alerts(tab) == ["The saved register can't be read, and hasn't been changed."]
  expect tab.count(css(".company-row")) == 20 and saved(tab) == "damaged"
}

test "a misspelt field, or no lists at all, makes the saved text unreadable and a file refused" {
  set_time_limit(120s)
  tab = open_on(sample_and([]))
  whole = saved(tab)
  choose(tab, "Save to a file")
  slip = each(0..3)
  tab.add_file("slip.json", "application/json", slips_in(tab.downloads()[0].text())[slip])
  choose(tab, "Open a file…")
  tab.drop_files(css(".drop-zone"), ["slip.json"])
  expect alerts(tab) == ["That file isn't a valid register, so nothing has changed."]
  expect saved(tab) == whole

  tab.store(:unsent, "register", slips_in(whole)[slip])
  tab.reload()
  expect_only_the_warning(tab)
  expect saved(tab) == slips_in(whole)[slip]
}

fn slips_in(text: Str) -> List<Text> {
  (start, some(rest)) = text.cut_text("former_names") else panic("each company has this field")
  [text.replace(`"matters"`, `"maters"`), "{start}former_nams{rest}", "\{}"]
}

test "a tab whose last save failed doesn't write over a misspelt field" {
  set_time_limit(120s)
  tab = open_on(sample_and([]))
  misspelt = slips_in(saved(tab))[0]
  tab.set_storage_full(true)
  add_company(tab, "Woad Works Ltd")
  tab.set_storage_full(false)
  tab.store(:unsent, "register", misspelt)
  add_company(tab, "Madder Mills Ltd")
  expect alerts(tab) == ["The saved register can't be read, and hasn't been changed."]
  expect saved(tab) == misspelt
}

test "the browser's text opens with a buyer that isn't listed, but the same file doesn't" {
  set_time_limit(120s)
  tab = open_on(sample_and([]))
  edited = saved(tab).replace(
    `"buyer":{"company":6},"share":100.00}]}}`,
    `"buyer":{"company":99},"share":100.00}]}}`,
  )
  tab.add_file("edited.json", "application/json", edited)
  tab.store(:unsent, "register", edited)
  tab.reload()
  expect tab.texts(css(".reason"))
    .has("No holder is known for 100% of Unlisted company 99, so a tie can't be ruled out.")
  expect headlines(tab).has("Review The ownership of Quillon Robotics GmbH is incomplete")

  choose(tab, "Open a file…")
  tab.drop_files(css(".drop-zone"), ["edited.json"])
  expect alerts(tab) == ["That file isn't a valid register, so nothing has changed."]
  expect saved(tab) == edited and tab.is_disabled("Undo")
}
