import ./families { Families }
import ./helpers { chart_of }
import ./percent
import ./policy { Policy }

fn described(links: [(Int, Int, Int)], a: Int, b: Int) -> Text {
  described_in(Families(chart_of(links), Policy {}), a, b)
}

// Companies 1 and 2 are taken as one.
fn guessed(links: [(Int, Int, Int)], a: Int, b: Int) -> Text {
  described_in(Families(chart_of(links), Policy {}).supposing(Guess { first: 1, second: 2 }), a, b)
}

fn described_in(families: Families, a: Int, b: Int) -> Text {
  path = explain(families, families.tie(a, b) else return "no tie", a, b)
  "{path.head}: {described_leg(path.first)} | {described_leg(path.second)}"
}

fn described_leg(steps: [Step]) -> Text { steps.map(described_step).join(", ") }

fn described_step(it: Step) -> Text {
  if it.is_guess() { return "may be {it.company}" }
  doubts = it.guessed.map(stake => " ({percent.show(stake.share)} guessed)")
  "{percent.show(it.share())} of {it.company}{doubts.join("")}"
}

test "a combined holding is reached through its largest part" {
  links = [(1, 2, 100), (1, 3, 90), (2, 4, 25), (3, 4, 30), (9, 4, 40)]
  expect described(links, 2, 4) == "1: 100% of 2 | 90% of 3, 55% of 4"
}

test "a minority stake's path goes on down to the company that it reaches" {
  links = [(1, 2, 100), (1, 3, 22), (3, 4, 70)]
  expect described(links, 2, 4) == "1: 100% of 2 | 22% of 3, 70% of 4"
  expect described(links, 4, 2) == "1: 22% of 3, 70% of 4 | 100% of 2"
}

test "a path ends when companies control each other" {
  expect described([(1, 2, 60), (2, 3, 70), (3, 1, 80)], 1, 3) == "1:  | 60% of 2, 70% of 3"
}

test "a path steps from one record to the other" {
  expect guessed([(1, 3, 65), (2, 4, 70)], 3, 4) == "1: 65% of 3 | may be 2, 70% of 4 (70% guessed)"
  expect guessed([(3, 2, 22), (1, 4, 70)], 3, 4)
    == "3:  | 22% of 2, may be 1, 70% of 4 (70% guessed)"
}

test "a path that passes neither record says which stake needs the guess" {
  links = [(3, 1, 100), (2, 5, 100), (3, 4, 40), (5, 4, 11)]
  expect guessed(links, 3, 4) == "3:  | 51% of 4 (11% guessed)"
}
