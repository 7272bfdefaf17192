import ./backup
import ./helpers {
  add_former_name, buy, date, dispute, mark_different, merge_into, register_of, sale,
}
import ./mark { Pair }
import ./matter { Matter }
import ./register { FormerName, Merge, Refusal, Register }

// Twin is to be merged into Alder.
fn firm() -> Register { register_of(["Alder", "Twin", "Birch", "Cedar"]) }

const twin_into_alder = Merge { kept: 1, other: 2 }

// Says why the merge is refused, and checks that it then changes nothing.
fn refusal(before: Register, seen: Register? = none) -> Refusal? {
  var register = copy before
  register.merge(seen else before, twin_into_alder, date("2025-01-01")) catch it {
    expect register == before
    return it
  }

  none
}

test "the kept record gains the other's names, and the other's marks go" {
  var register = firm()
  add_former_name(edit register, 1, "Larch")
  add_former_name(edit register, 2, "Larch")
  add_former_name(edit register, 2, "Walnut")
  mark_different(edit register, "Twin", "Birch")
  mark_different(edit register, "Alder", "Cedar")
  mark_different(edit register, "Birch", "Cedar")
  merge_into(edit register, "Twin", "Alder")
  expect register.companies.keys() == [1, 3, 4] and register.name_of(1) == "Alder"
  expect register.companies[1].former_names.map(it => "{it.name} {it.until}")
    == ["Larch 2015-01-01", "Walnut 2015-01-01", "Twin 2025-01-01"]

  // The kept record's own mark was made without those names.
  expect register.marks.keys() == [Pair(1, 4), Pair(3, 4)]
  expect register.marked_pairs() == [Pair(3, 4)]
  expect backup.read(backup.write(register)) == register
}

test "it takes the other's place in each matter, and is listed once" {
  var register = firm()
  register.save_matter(none, Matter { ..dispute(register, "Twin", "Birch"), clients: [2, 4, 1] })
  register.save_matter(none, dispute(register, "Birch", "Twin"))
  merge_into(edit register, "Twin", "Alder")
  expect register.matters.values().map(it => (it.clients, it.opponents))
    == [([1, 4], [3]), ([3], [1])]
}

test "it takes the other's place in deals, but for sales between the two" {
  var register = firm()
  buy(edit register, "Twin", 40, "Birch")
  register.record(sale(register, "2011-01-01", "Twin", "Alder", 30, "Birch"))
  register.record(sale(register, "2012-01-01", "Alder", "Twin", 5, "Birch"))
  register.record(sale(register, "2013-01-01", "Twin", "Cedar", 15, "Birch"))
  buy(edit register, "Cedar", 60, "Alder")
  buy(edit register, "Cedar", 60, "Twin", day: "2012-01-01")
  own = copy register.companies[1].ledger
  merge_into(edit register, "Twin", "Alder")
  expect register.companies[3].ledger.transfers[1..].map(
    it => "{it.day} {it.seller.code()} {it.buyer.code()} {it.share}"
  ) == ["2010-01-01 independent 1 40.00", "2013-01-01 1 4 15.00"]
  expect register.companies[1].ledger == own
}

test "a marked pair isn't merged, unless it's unsettled again" {
  var register = firm()
  mark_different(edit register, "Alder", "Twin")
  expect refusal(register) == Refusal.marked_different
  add_former_name(edit register, 2, "Larch")
  expect refusal(register) is none
  expect merge_into(edit register, "Alder", "Alder") fails Refusal.same_record
}

test "nor are two of which one has ever had shares in the other" {
  (holder, held, ids) = each(("Alder", "Twin", (1, 2)), ("Twin", "Alder", (2, 1)))
  var register = firm()
  buy(edit register, holder, 0.01, held)
  register.record(sale(register, "2010-01-01", holder, "independent", 0.01, held))
  expect refusal(register) == Refusal.holds_other(ids.0, ids.1)
}

test "nor two that were on opposite sides of one matter, however long ago" {
  (client, opponent) = each(("Alder", "Twin"), ("Twin", "Alder"))
  var register = firm()
  register.save_matter(none, Matter {
    ..dispute(register, client, opponent),
    closed: date("2020-01-01"),
  })

  expect refusal(register) == Refusal.opposed(5)
}

test "a holder with more of the other record is named, with the first such date" {
  var register = firm()
  buy(edit register, "Birch", 30, "Twin", day: "2099-01-01")
  buy(edit register, "Cedar", 30, "Alder")
  buy(edit register, "Cedar", 30, "Twin")
  expect refusal(register) == Refusal.stake_lost(twin_into_alder, 3, date("2099-01-01"))

  // The stake in the kept record dips for a day.
  register.record(sale(register, "2015-01-01", "Cedar", "independent", 0.01, "Alder"))
  buy(edit register, "Cedar", 5, "Alder", day: "2015-01-02")
  expect refusal(register) == Refusal.stake_lost(twin_into_alder, 4, date("2015-01-01"))
}

test "a merge is refused if either record has changed since it was seen, but not if another has" {
  (id, name) = each((1, "Alder"), (2, "Twin"), (3, "Birch"))
  var register = firm()
  match each(0..4) {
    0 => add_former_name(edit register, id, "Larch")
    1 => buy(edit register, "Cedar", 5, name)
    2 => buy(edit register, name, 5, "Cedar")
    else => register.save_matter(none, dispute(register, "Cedar", name))
  }

  expect refusal(register, seen: firm()) == if id == 3 { none } else { some(Refusal.changed) }
}
