import ./helpers {
  add_closed_and_open_matters, briefly, buy, date, dispute, move_deal, purchase, register_of, sale,
}
import ./matter { Matter }

// The firm has acted for Alder against Birch since 2020.
fn firm() -> Register {
  var register = register_of(["Alder", "Birch", "Cedar"])
  register.save_matter(none, dispute(register, "Alder", "Birch"))
  register
}

fn raised_by_moving(before: Register, buyer: Str, from: Str, to: Str) -> List<Text> {
  deal = purchase(before, buyer, "Birch", from)
  var after = copy before
  move_deal(edit after, deal, to)
  raised(before, Directory(before), deal, date(to), after)
    .map(it => "{it.day} {briefly(before, it)}")
}

test "an earlier purchase raises a conflict from its own day, or from when the matter opens" {
  var register = firm()
  buy(edit register, "Alder", 60, "Birch", day: "2024-01-01")
  (to, first_day) =
    each(("2023-12-31", "2023-12-31"), ("2020-01-01", "2020-01-01"), ("2001-01-01", "2020-01-01"))
  expect raised_by_moving(register, "Alder", "2024-01-01", to)
    == ["{first_day} conflict Alder/Birch"]
  expect raised_by_moving(register, "Alder", "2024-01-01", each("2024-01-01", "9999-12-31")) == []
}

test "a later sale raises a conflict from the day that it would have ended" {
  var register = firm()
  buy(edit register, "Alder", 60, "Birch")
  register.record(sale(register, "2024-01-01", "Alder", "Cedar", 60, "Birch"))
  expect raised_by_moving(register, "Cedar", "2024-01-01", "2024-01-02")
    == ["2024-01-01 conflict Alder/Birch"]
  expect raised_by_moving(register, "Cedar", "2024-01-01", "2023-12-31") == []
}

test "a conflict isn't new on the days that the pair has it by another path" {
  var register = firm()
  buy(edit register, "Alder", 60, "Birch", day: "2030-01-01")
  buy(edit register, "Birch", 60, "Alder")
  expect raised_by_moving(register, "Alder", "2030-01-01", "2021-01-01") == []
  register.record(sale(register, "2025-01-01", "Birch", "independent", 30, "Alder"))
  expect raised_by_moving(register, "Alder", "2030-01-01", "2021-01-01")
    == ["2025-01-01 conflict Alder/Birch"]
}

test "a conflict that ends and comes back is listed once" {
  var register = register_of(["Alder", "Birch"])
  matter = dispute(register, "Alder", "Birch")
  register.save_matter(none, Matter { ..matter, opened: date("2023-01-01") })
  register.save_matter(none, Matter { ..matter, closed: date("2021-01-01") })
  buy(edit register, "Alder", 60, "Birch", day: "2030-01-01")
  expect raised_by_moving(register, "Alder", "2030-01-01", "2019-01-01")
    == ["2020-01-01 conflict Alder/Birch"]
}

test "a party is listed from the first day on which only the new date leaves it incomplete" {
  var register = firm()
  register.record(sale(register, "2010-01-01", "independent", "untraced", 10, "Birch"))
  register.record(sale(register, "2024-01-01", "untraced", "Cedar", 10, "Birch"))
  expect raised_by_moving(register, "Cedar", "2024-01-01", "2025-01-01")
    == ["2024-01-01 review Birch untraced in Birch"]
  expect raised_by_moving(register, "Cedar", "2024-01-01", "2023-01-01") == []

  // Until 2026 it's incomplete either way.
  register.record(sale(register, "2010-01-01", "independent", "untraced", 5, "Birch"))
  register.record(sale(register, "2026-01-01", "untraced", "independent", 5, "Birch"))
  expect raised_by_moving(register, "Cedar", "2024-01-01", "2025-01-01") == []
  expect raised_by_moving(register, "Cedar", "2024-01-01", "2027-01-01")
    == ["2026-01-01 review Birch untraced in Birch"]
}

test "one day's conflicts are in the order of their clients' open matters" {
  var register = register_of(["Alder", "Birch", "Cedar"])
  add_closed_and_open_matters(edit register)
  buy(edit register, "Alder", 60, "Cedar")
  buy(edit register, "Alder", 60, "Birch", day: "2030-01-01")
  expect raised_by_moving(register, "Alder", "2030-01-01", "2025-01-01")
    == ["2025-01-01 conflict Cedar/Birch", "2025-01-01 conflict Alder/Birch"]
}

test "a conflict whose party has gained a lookalike has to be shown again before it's saved" {
  var register = firm()
  buy(edit register, "Alder", 60, "Birch", day: "2030-01-01")
  (deal, day) = (purchase(register, "Alder", "Birch", "2030-01-01"), date("2025-01-01"))
  var after = copy register
  move_deal(edit after, deal, "2025-01-01")
  shown = raised(register, Directory(register), deal, day, after)
  seen = copy register.companies[deal.company].ledger
  _ = register.add_company("Birch Inc")
  expect confirm(edit register, seen, deal, day, shown) fails Refusal.unseen_conflict
}
