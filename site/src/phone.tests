// The page on a screen that's 390 pixels wide.
import test_tabs { css, open_tab }
import ./views/steps { row }

with test_tabs

test "every tab fits a phone" {
  tab = open_tab("/")
  tab.resize(390, 800)
  tab.drag(row("Tidewell Cold Storage Ltd"), row("Brightwater Marine Ltd"))
  expect tab.bounding_box(css(".terms h2")).y < 760.0
  for name in [
    "Deal", "Conflicts", "Company", "Matters", "New matter", "Similar names", "Thresholds",
  ] {
    tab.click(css("[role=tab]", text: name))
    expect not tab.overflows_horizontally(css("html"))
    expect not tab.overflows_horizontally(css(".sheet-body"))
  }
}

test "the tabs stay in one row on a phone, with or without a deal in hand" {
  set_time_limit(120s)
  tab = open_tab("/")
  tab.resize(390, 800)
  count = each(6, 7)
  if count == 7 {
    tab.drag(row("Tidewell Cold Storage Ltd"), row("Brightwater Marine Ltd"))
  }

  boxes = tab.bounding_boxes(css("[role=tab]"))
  expect boxes.map(it => it.y) == List.filled(count, boxes[0].y)
  expect boxes.all(it => it.x + it.width <= 390.0)
}
