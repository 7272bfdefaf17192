import ./helpers { chart_of }
import ./policy { Policy }

test "two companies are tied by their nearest common owner" {
  families = Families(chart_of([(1, 2, 100), (2, 3, 60), (2, 4, 60), (5, 6, 100)]), Policy {})
  expect families.tie(3, 4) == :family(2)
  expect families.tie(4, 1) == :family(1)
  expect families.tie(3, 3) == :same
  expect families.tie(3, 6) is none
}

test "control has to pass its threshold, and a significant stake only has to reach its own" {
  chart = chart_of([(1, 2, 50), (1, 3, 20), (1, 4, 19)])
  families = Families(chart, Policy {})
  expect families.tie(1, 2) == :holds(Interest { head: 1, through: 2 })
  expect families.tie(3, 1) == :held_by(Interest { head: 1, through: 3 })
  expect families.tie(1, 4) is none

  strict = Families(chart, Policy { control: 49.99, significant: 19 })
  expect strict.tie(1, 2) == :family(1)
  expect strict.tie(1, 4) is some(:holds(_))
}

test "a family's small stakes add up to a significant one, which reaches the subsidiaries" {
  chart = chart_of([(1, 2, 100), (1, 3, 100), (2, 4, 12), (3, 4, 8), (4, 5, 100)])
  expect Families(chart, Policy {}).tie(2, 5) == :holds(Interest { head: 1, through: 4 })
}

test "sharing a minority investor isn't a tie" {
  expect Families(chart_of([(1, 2, 30), (1, 3, 30)]), Policy {}).tie(2, 3) is none
}

// Companies 1 and 2 are taken as one.
fn guessed_tie(links: [(Int, Int, Int)], a: Int, b: Int) -> Tie? {
  Families(chart_of(links), Policy {}).supposing(Guess { first: 1, second: 2 }).tie(a, b)
}

test "under a guess, the two families' holdings add together" {
  expect guessed_tie([(1, 3, 100), (3, 4, 30), (2, 4, 21)], 3, 4) == :family(1)
  expect guessed_tie([(1, 3, 100), (3, 4, 15), (2, 4, 5)], 3, 4) is some(:holds(_))
  expect guessed_tie([(1, 3, 100), (3, 4, 15), (2, 4, 4)], 3, 4) is none
}

test "under a guess, control of either record or a significant stake in it reaches both" {
  (held, other) = each((1, 2), (2, 1))
  expect guessed_tie([(3, held, 51), (other, 4, 100)], 3, 4) == :family(3)
  expect guessed_tie([(3, held, 20), (other, 4, 100)], 3, 4)
    == :holds(Interest { head: 3, through: held })
  expect guessed_tie([(3, held, 20), (other, held, 80), (other, 4, 100)], 3, 4) is some(:holds(_))
}

test "under a guess, the stakes in the two records don't add together" {
  expect guessed_tie([(3, 1, 30), (3, 2, 30), (2, 4, 100)], 3, 4) is some(:holds(_))
  expect guessed_tie([(3, 1, 15), (3, 2, 15), (2, 4, 100)], 3, 4) is none
}
