import test_tabs { css, open_tab }
import ./steps { alerts, row }

with test_tabs

test "a subsidiary is incomplete unless the rest of its shares are accounted for" {
  is_accounted_for = each(false, true)
  tab = open_tab("/")
  tab.click(row("Fennick Textiles Ltd"))
  tab.click("Add subsidiary")
  tab.type("Name", "Tansy Dyes Ltd")
  tab.type("Percent held", "70")
  if is_accounted_for { tab.click("Independent holders have the rest") }
  tab.click("Add")
  mark = if is_accounted_for { "" } else { " Owners incomplete" }
  expect tab.texts(css("[aria-selected=true] .company-row")) == ["70% Tansy Dyes Ltd{mark}"]
  expect tab.texts(css(".controllers li")) == ["Fennick Textiles Ltd 70%"]
}

test "a company with a blank name, a taken name or over 100% isn't added" {
  tab = open_tab("/")
  tab.click("Add company")
  tab.click("Add")
  expect alerts(tab) == ["A name can't be blank."]
  tab.type("Name", "juniper foods ltd")
  tab.click("Add")
  expect alerts(tab)
    == ["The register already has Juniper Foods Ltd.", "Another company already has that name."]
  tab.type("Name", "Tansy Dyes Ltd")
  tab.type("Held by", "Fennick Textiles Ltd")
  tab.type("Percent held", "101")
  tab.click("Add")
  tab.click("Cancel")
  expect tab.count(css(".company-row")) == 18

  tab.click("Add company")
  expect tab.value("Name") == "" and alerts(tab) == []
}

test "names can be changed, added and taken away" {
  tab = open_tab("/")
  tab.click(row("Northquay Ports Ltd"))
  tab.click("Edit names")
  tab.type("Current name", "Quayside Ltd")
  tab.click("Add a former name")
  tab.type("Former name 2", "Northquay Ports Ltd")
  tab.click("Remove former name 1")
  tab.click("Save")
  expect tab.texts(css(".company-header :is(h2, p)"))
    == ["Quayside Ltd", "Formerly Northquay Ports Ltd, until Mar 1, 2027"]
}

test "a company is only removed if nothing depends on it, and its unrecorded deal goes too" {
  tab = open_tab("/")
  tab.click(row("Quillon Robotics GmbH"))
  tab.click("Remove")
  expect tab.is_visible("It's a party to “Picking-arm patent”. Take it off that matter first.")

  tab.drag(row("Hurst Valves Ltd"), row("Fennick Textiles Ltd"))
  tab.click("Company")
  expect tab.is_visible("Deal")
  tab.click("Remove")
  expect tab.count(css(".company-row")) == 17 and not tab.is_visible("Deal")
}
