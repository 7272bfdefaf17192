import test_tabs { css, open_tab, wait }
import ./steps { alerts, row, verdict_of }

with test_tabs

test "a company shows its holders, and how they add up to control" {
  tab = open_tab("/")
  tab.click(row("Tidewell Cold Storage Ltd"))
  expect tab.texts(css(".shareholders li"))
    == ["Independent holders 45%", "Alderwick Capital Ltd 30%", "Northquay Ports Ltd 25%"]
  whole = tab.bounding_box(css(".bar")).width
  expect tab.bounding_boxes(css(".bar span")).map(it => (it.width * 100.0 / whole).round())
    == [45.0, 30.0, 25.0]
  expect tab.texts(css(".controllers li"))
    == ["Alderwick Group plc 30% Alderwick Capital Ltd + 25% Northquay Ports Ltd 55%"]
  expect tab.texts(css(".roles li")) == ["Spoiled stock arbitration Open Opponent"]
  expect tab.texts(css("tbody tr:has(button)")) == [
    "Oct 5, 2026 Independent holders Northquay Ports Ltd 25%",
    "Jan 1, 2018 Untraced holders Alderwick Capital Ltd 30%",
    "Jan 1, 2018 Untraced holders Independent holders 70%",
  ]

  tab.click(row("Alderwick Logistics Ltd"))
  expect tab.texts(css(".holdings li")) == [
    "Northquay Ports Ltd 75%",
    "Tidewell Cold Storage Ltd 25% Northquay Ports Ltd No control 25%",
  ]
}

test "a minority stake is added without dragging" {
  tab = open_tab("/")
  tab.click(row("Pellam Sprinklers Ltd"))
  tab.click("Add a stake or deal")
  expect alerts(tab) == ["Choose a buyer."]
  tab.type("Buyer", "Oakhaven Hotels Ltd")
  expect alerts(tab) == ["Enter how much at least one holder sells."]
  tab.type("Percent from Independent holders", "12.5")
  tab.click("Record deal")
  expect tab.texts(css(".company-row"))
    .has("80% Pellam Sprinklers Ltd 12.5% Oakhaven Hotels Ltd Opponent")
}

test "tracing a parent's shares clears the mark from its subsidiary too" {
  tab = open_tab("/")
  tab.click(row("Greyfen Minerals Ltd"))
  expect alerts(tab) == ["For review: no holder is known for 60% of Vesper Holdings SA."]
  tab.click(row("Vesper Holdings SA"))
  tab.click("Say who holds the 60%")
  expect tab.count(css(".company-row .warning")) == 2
  tab.type("Buyer", "Independent holders")
  tab.click("Record deal")
  expect tab.count(css(".company-row .warning")) == 0

  // There's room for this stake on its own date, but not once those holders have theirs.
  tab.click(row("Vesper Holdings SA"))
  tab.click("Add a stake or deal")
  tab.type("Completes on", "2020-01-01")
  tab.type("Buyer", "Oakhaven Hotels Ltd")
  tab.type("Percent from Untraced holders", "1")
  expect alerts(tab) == ["The stakes would come to more than 100% on Mar 1, 2027."]
}

test "a deal can be struck out, unless a later one needs it" {
  tab = open_tab("/")
  tab.click(row("Tidewell Cold Storage Ltd"))
  tab.click("Strike out 70% to Independent holders on Jan 1, 2018")
  tab.click("Strike it out")
  expect tab.is_visible(
    "That would leave Independent holders short of the 25% that's sold on Oct 5, 2026."
  )
  wait(10s)
  tab.click("Strike out 25% to Northquay Ports Ltd on Oct 5, 2026")
  tab.click("Strike it out")
  tab.click("Conflicts")
  expect verdict_of(tab) == "3 points for review"
}
