import test_tabs { css, open_tab }
import ./steps { propose_matter, row }

with test_tabs

test "each finding is drawn with its ownership path" {
  tab = open_tab("/")
  expect tab.texts(css(".verdict"))
    == ["1 conflict, 2 points for review Among 5 clients and 3 opponents on Mar 1, 2027."]
  expect tab.texts(css(".finding header")) == [
    "Conflict Alderwick Logistics Ltd and Tidewell Cold Storage Ltd",
    "Review Lumen Orchard Ltd and Pellam Sprinklers Ltd",
    "Review Lumen Orchard Ltd and Quillon Robotics GmbH",
  ]
  expect tab.texts(css(".path > .node"))
    == ["Alderwick Group plc", "Corvane Industries AG", "Corvane Industries AG"]
  expect tab.texts(css(".conflict .leg li")) == [
    "100% Alderwick Logistics Ltd Client in Warehouse fire claim",
    "100% Alderwick Capital Ltd",
    "55% combined 30% Alderwick Capital Ltd + 25% Northquay Ports Ltd Tidewell Cold Storage Ltd Opponent in Spoiled stock arbitration",
  ]
  expect tab.texts(css(".review .edge"))
    == ["22% without control", "80%", "22% without control", "100%"]
}

test "each reason says who holds whom" {
  tab = open_tab("/")
  expect tab.texts(css(".reason"))[..2] == [
    "Alderwick Group plc controls both Alderwick Logistics Ltd and Tidewell Cold Storage Ltd.",
    "The family of Corvane Industries AG has a stake in Lumen Orchard Ltd that reaches the firm's 20% threshold.",
  ]

  tab.drag(row("Lumen Orchard Ltd"), row("Hurst Valves Ltd"))
  expect tab.texts(css(".reason"))[0] == "Pellam Sprinklers Ltd controls Lumen Orchard Ltd."
}

test "a path that rests on a similar name says so" {
  tab = open_tab("/")
  propose_matter(tab, "Fennick Textiles Ltd", "Wexcome Docks")
  expect tab.texts(css(".reason"))[0]
    == "“Wexcome Docks” could be mistaken for Northquay Ports Ltd, formerly Wexcombe Docks Ltd. Alderwick Logistics Ltd controls Northquay Ports Ltd."
  expect tab.texts(css(".role"))
    == ["Client in Warehouse fire claim", "May be “Wexcome Docks”. Opponent in the proposed matter"]
}

test "a subsidiary's minority stake is drawn with its own name, and not as its parent's" {
  set_time_limit(120s)
  tab = open_tab("/")
  tab.type("As of", "2026-10-04")
  expect tab.texts(
    css(".finding:has([aria-label$='Tidewell Cold Storage Ltd']) :is(.node-name, .edge)")
  )
    == [
      "Alderwick Group plc",
      "100%",
      "Alderwick Logistics Ltd",
      "30% without control 30% Alderwick Capital Ltd",
      "Tidewell Cold Storage Ltd",
    ]
}

test "each point that a deal raises names the subsidiary that buys the stake" {
  set_time_limit(120s)
  tab = open_tab("/")
  tab.click(row("Juniper Foods Ltd"))
  tab.click("Add a stake or deal")
  tab.type("Buyer", "Hurst Valves Ltd")
  tab.type("Percent from Independent holders", "25")
  expect tab.texts(css(".verdict strong")) == ["4 new points for review"]
  expect tab.texts(css(".edge.minority"))
    == List.filled(4, "25% without control 25% Hurst Valves Ltd")
}
