import test_tabs { css, open_tab }

with test_tabs

test "the outline nests each company under the one that controls it" {
  tab = open_tab("/")
  expect tab.texts(css(".company-row")) == [
    "Alderwick Group plc",
    "100% Alderwick Capital Ltd",
    "100% Alderwick Logistics Ltd Client",
    "75% Northquay Ports Ltd",
    "55% Tidewell Cold Storage Ltd 30% Alderwick Capital Ltd, 25% Northquay Ports Ltd Opponent",
    "Brightwater Marine Ltd Past client",
    "Corvane Industries AG",
    "80% Pellam Sprinklers Ltd Opponent",
    "100% Hurst Valves Ltd",
    "100% Quillon Robotics GmbH Opponent",
    "Fennick Textiles Ltd",
    "Marrow Lane Partners LP",
    "65% Juniper Foods Ltd Client",
    "100% Saltmarsh Dairies Ltd Client",
    "60% Lumen Orchard Ltd 22% Corvane Industries AG Client",
    "Oakhaven Hotels Ltd",
    "Vesper Holdings SA Owners incomplete",
    "100% Greyfen Minerals Ltd Owners incomplete",
  ]
  expect tab.texts(css("[aria-level='3'] .name"))
    == ["Northquay Ports Ltd", "Hurst Valves Ltd", "Saltmarsh Dairies Ltd"]
  expect tab.texts(css(".company-row:has(.flag.conflict) .name"))
    == ["Alderwick Logistics Ltd", "Tidewell Cold Storage Ltd"]
  expect tab.texts(css(".company-row:has(.flag.review) .name"))
    == ["Pellam Sprinklers Ltd", "Quillon Robotics GmbH", "Lumen Orchard Ltd"]
}

test "a company is found by its former name" {
  tab = open_tab("/")
  tab.type("Find a company", "wexcombe")
  tab.click(css("[role=option]"))
  expect tab.texts(css(".company-header h2")) == ["Northquay Ports Ltd"]
}
