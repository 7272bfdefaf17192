import ./families { Families }
import ./helpers { chart_of }
import ./percent
import ./policy { Policy }

fn described(links: [(Int, Int, Int)], a: Int, b: Int) -> Text {
  families = Families(chart_of(links), Policy {})
  path = explain(families, families.tie(a, b) else return "no tie", a, b)
  "{path.head}: {described_leg(path.first)} | {described_leg(path.second)}"
}

fn described_leg(steps: [Step]) -> Text {
  steps.map(it => "{percent.show(it.share())} of {it.company}").join(", ")
}

test "a combined holding is reached through its largest part" {
  links = [(1, 2, 100), (1, 3, 90), (2, 4, 25), (3, 4, 30), (9, 4, 40)]
  expect described(links, 2, 4) == "1: 100% of 2 | 90% of 3, 55% of 4"
}

test "a minority stake's path goes on down to the company that it reaches" {
  links = [(1, 2, 100), (1, 3, 22), (3, 4, 70)]
  expect described(links, 2, 4) == "1: 100% of 2 | 22% of 3, 70% of 4"
  expect described(links, 4, 2) == "1: 22% of 3, 70% of 4 | 100% of 2"
}

test "a path ends when companies control each other" {
  expect described([(1, 2, 60), (2, 3, 70), (3, 1, 80)], 1, 3) == "1:  | 60% of 2, 70% of 3"
}
