import json
import test_tabs { BrowserTab, css, open_tab, wait }
import ../rules/helpers { register_of }
import ./steps { add_company, alerts, choose, control, open_on, row, set_threshold, verdict_of }

with test_tabs

test "a register that's saved to a file can be opened again, and another file can't" {
  tab = open_tab("/")
  choose(tab, "Save to a file")
  tab.add_file("ours.json", "application/json", tab.downloads()[0].body)
  tab.add_file("other.json", "application/json", "\{}")
  choose(tab, "Start empty…")
  tab.click("Replace")
  expect tab.count(css(".company-row")) == 0

  choose(tab, "Open a file…")
  tab.drop_files(css(".drop-zone"), ["other.json"])
  expect alerts(tab) == ["That file isn't a valid register, so nothing has changed."]
  tab.drop_files(css(".drop-zone"), ["ours.json"])
  expect verdict_of(tab) == "1 conflict, 2 points for review"
}

test "an empty register drops the deal in hand, and each tab says what's missing" {
  tab = open_tab("/")
  tab.drag(row("Hurst Valves Ltd"), row("Fennick Textiles Ltd"))
  choose(tab, "Start empty…")
  tab.click("Replace")
  expect tab.texts(css(".verdict"))
    == ["No conflicts Among 0 clients and 0 opponents on Mar 1, 2027."]
  tab.click("Company")
  expect tab.is_visible("Choose a company in the outline to see who holds it.")
  tab.click("Matters")
  expect tab.is_visible("There are no matters yet.")
  tab.click("Undo")
  expect tab.count(css(".company-row")) == 18
}

const warning = "This replaces the register in this browser. Undo brings it back, but not after you leave or reload this page, after a change in another tab, or after 100 more changes. To be sure of keeping it, save it to a file first."

fn companies(tab: BrowserTab) -> List<Text> { tab.texts(css(".company-row .name")) }

test "a replaced register that Undo can't reach comes back from the file that was offered" {
  set_time_limit(120s)
  tab = open_on(Register())
  add_company(tab, "Ash Ltd", owner: "Independent holders")
  choose(tab, "Load the sample…")
  expect tab.is_visible(warning)
  tab.click("Save to a file")
  tab.add_file("ours.json", "application/json", tab.downloads()[0].body)
  tab.click("Replace")

  set_threshold(open_tab("/"), control, "40")
  wait(1s)
  expect companies(tab).size == 18 and tab.is_disabled("Undo")
  choose(tab, "Open a file…")
  tab.drop_files(css(".drop-zone"), ["ours.json"])
  expect companies(tab) == ["Ash Ltd"]
}

// Every way of replacing the register.
table Way     | item: Str          | companies: Int {
  start_empty | "Start empty…"     | 0
  load_sample | "Load the sample…" | 18
  open_file   | "Open a file…"     | 2
}

fn begin(tab: BrowserTab, way: Way) {
  tab.add_file("other.json", "application/json", backup.write(register_of(["Cedar", "Damson"])))
  choose(tab, way.item)
}

fn finish(tab: BrowserTab, way: Way) {
  if way == :open_file {
    tab.drop_files(css(".drop-zone"), ["other.json"])
  } else {
    tab.click("Replace")
  }
}

test "each way of replacing a register warns first, and offers just what it would replace" {
  set_time_limit(240s)
  (way, is_heard) = (each(Way.all), each(true, false))
  tab = open_on(register_of(["Ash"]))
  begin(tab, way)
  latest = register_of(["Ash", "Birch"])
  tab.store(:unsent, "register", json.encode(latest), is_heard: is_heard)
  expect tab.is_visible(warning)
  tab.click("Save to a file")
  expect tab.downloads().map(it => backup.read(it.text())) == [latest]

  finish(tab, way)
  expect companies(tab).size == way.companies and not companies(tab).has("Ash")
  tab.click("Undo")
  expect companies(tab) == ["Ash", "Birch"]
}

test "no way replaces a readable register on a warning about an unreadable one" {
  set_time_limit(240s)
  way = each(Way.all)
  tab = open_tab("/")
  tab.store(:unsent, "register", "damaged")
  begin(tab, way)
  repaired = json.encode(register_of(["Ash"]))
  tab.store(:unsent, "register", repaired, is_heard: false)
  finish(tab, way)
  expect tab.stored(:unsent, "register") == repaired
  expect tab.is_visible(warning) and tab.is_visible("Save to a file")
  finish(tab, way)
  expect companies(tab).size == way.companies
}

// Ash has been replaced 100 changes ago, and Cedar and Damson 99.
test "Undo reaches a replaced register until the number of changes that the warning gives" {
  set_time_limit(240s)
  tab = open_on(register_of(["Ash"]))
  for way in [Way.open_file, Way.start_empty] {
    begin(tab, way)
    expect tab.is_visible(warning)
    finish(tab, way)
  }

  for percent in 1..=99 { set_threshold(tab, control, "{percent}") }

  while tab.is_enabled("Undo") { tab.click("Undo") }

  expect companies(tab) == ["Cedar", "Damson"]
}
