import ./helpers { chart_of }
import ./policy { Policy }

fn parents(links: [(Int, Int, Int)], policy: Policy = Policy {}) -> List<Int> {
  families = Families(chart_of(links), policy)
  families.groups.keys().sorted().map(company => parent_of(families, company) else 0)
}

test "a company goes under the nearest one that controls it" {
  expect parents([(1, 2, 100), (2, 3, 60), (1, 3, 40)]) == [0, 1, 2]
}

test "a combined holding goes under the company that combines it" {
  expect parents([(1, 2, 100), (1, 3, 100), (2, 4, 30), (3, 4, 25)]) == [0, 1, 1, 1]
}

test "an even joint venture stands by itself" {
  expect parents([(1, 3, 50), (2, 3, 50)]) == [0, 0, 0]
}

test "under a low threshold, the larger of two controllers is the parent" {
  expect parents([(1, 3, 30), (2, 3, 45)], policy: Policy { control: 25 }) == [0, 0, 2]
}

test "companies that control each other still make a tree" {
  expect parents([(1, 2, 60), (2, 3, 60), (3, 1, 60)]) == [0, 1, 2]
}
