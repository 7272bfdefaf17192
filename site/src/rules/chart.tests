import ./helpers { chart_of }

test "two subsidiaries' minority stakes add up to control" {
  chart = chart_of([(1, 2, 100), (1, 3, 100), (2, 4, 30), (3, 4, 25)])
  expect chart.group_of(1, 50) == [1, 2, 3, 4]
  expect chart.group_of(2, 50) == [2]
}

test "a controlled company's stake counts in full, and isn't multiplied down" {
  expect chart_of([(1, 2, 51), (2, 3, 51), (3, 4, 51)]).group_of(1, 50) == [1, 2, 3, 4]
}

test "a stake that's reached by two routes counts once" {
  chart = chart_of([(1, 2, 100), (1, 3, 100), (2, 4, 50), (3, 4, 50), (4, 5, 30)])
  group = chart.group_of(1, 50)
  expect group == [1, 2, 3, 4]
  expect combined(chart.stakes[5], group) == 30
}

test "a stake held through a company that isn't controlled doesn't count" {
  expect chart_of([(1, 2, 50), (2, 3, 60), (1, 3, 40)]).group_of(1, 50) == [1]
}

test "companies that hold each other don't vote each other in" {
  chart = chart_of([(1, 2, 30), (1, 3, 30), (2, 3, 30), (3, 2, 30)])
  expect chart.group_of(1, 50) == [1]
  expect chart.group_of(1, 29.99) == [1, 2, 3]
}

test "a lineage goes up through stakes of any size, round a circle, and never down" {
  chart = chart_of([(1, 2, 1), (2, 3, 60), (3, 1, 5), (3, 4, 100)])
  expect chart.lineage(3) == [3, 2, 1]
}

type Few = Int where 1 <= it <= 5
type Tenths = Int where 1 <= it <= 6

// The model tries every set of companies. A group is what all those that have the head, and control
// nothing outside themselves, have in common.
test "a group is the smallest set that controls nothing more" (
  drawn: List<(Few, Few, Tenths)>,
  head: Few,
) {
  var links = List<(Int, Int, Int)>()
  for (holder, company, tenths) in drawn {
    taken = links.filter(link => link.1 == company).sum(link => link.2)
    if holder != company and taken + tenths * 10 <= 100 {
      links.push((holder, company, tenths * 10))
    }
  }

  var common = 63
  for set in 0..64 {
    is_closed = [1, 2, 3, 4, 5].all(
      company => has_bit(set, company)
        or links.filter(link => link.1 == company and has_bit(set, link.0)).sum(link => link.2)
          <= 50
    )
    if is_closed and has_bit(set, head) { common &= set }
  }

  expect chart_of(links).group_of(head, 50).sorted()
    == [1, 2, 3, 4, 5].filter(company => has_bit(common, company))
}

fn has_bit(set: Int, bit: Int) -> Bool { ((set >> bit) & 1) == 1 }
