import ./backup
import ./helpers { add_former_name, buy, date, dispute, mark_different, register_of }
import ./mark { Pair }
import ./register { FormerName, Names, Refusal, Register }

const today = date("2025-01-01")

fn lookalikes() -> Register { register_of(["Marrow", "Yarrow", "Narrow", "Alder"]) }

fn marked() -> Register {
  var register = lookalikes()
  add_former_name(edit register, 2, "Larch")
  mark_different(edit register, "Yarrow", "Marrow")
  register
}

test "a mark needs a name and a reason" {
  var register = lookalikes()
  (seen, pairs) = (lookalikes(), [Pair(1, 2)])
  expect register.mark(seen, pairs, " \u{a0}", "Other owners", today) fails Refusal.unsigned
  expect register.mark(seen, pairs, "R. Amin", "\n\u{a0}", today) fails Refusal.blank_reason
  expect register == seen
}

test "a mark is on just its own pair, until it's withdrawn" {
  var register = marked()
  expect [Pair(2, 1), Pair(1, 3), Pair(2, 3)].map(it => register.is_marked(it))
    == [true, false, false]
  mark = copy register.marks[Pair(1, 2)]
  expect register.withdraw(Pair(1, 2), Mark { ..mark, reason: "Older" }) fails Refusal.changed
  register.withdraw(Pair(1, 2), mark)
  expect not register.is_marked(Pair(1, 2))
  expect register.withdraw(Pair(1, 2), mark) fails Refusal.gone
}

fn set_names(edit register: Register, id: Int, all: [Str]) {
  former = all[1..].map(name => FormerName { name, until: today })
  register.rename(id, register.companies[id].all_names(), Names { current: all[0], former })
}

test "a mark only counts while neither record has a name that it lacked" {
  (id, all, counts) = each(
    (2, "Yarrow", true),
    (2, "Larch,Yarrow", true),
    (2, "YARROW,larch", true),
    (2, "Yarrow Ltd,Larch", false),
    (2, "Yarrow,Larch,Walnut", false),
    (2, "Yarrow,Marrow", false),
    (1, "Marrow,Larch", false),
    (1, "Walnut,Marrow", false),
  )
  var register = marked()
  set_names(edit register, id, all.split(',').list())
  expect register.is_marked(Pair(1, 2)) == counts

  set_names(edit register, id, [marked().name_of(id)])
  expect register.is_marked(Pair(1, 2))
}

type Meanwhile = renamed | bought | buys | joins_matter | marked | removed | unrelated

test "no pair is marked if any of the records has changed since it was seen" {
  meanwhile = each(Meanwhile.all)
  var register = lookalikes()
  match meanwhile {
    :renamed => add_former_name(edit register, 3, "Larch")
    :bought => buy(edit register, "Alder", 5, "Narrow")
    :buys => buy(edit register, "Narrow", 5, "Alder")
    :joins_matter => register.save_matter(none, dispute(register, "Alder", "Narrow"))
    :marked => mark_different(edit register, "Marrow", "Narrow")
    :removed => register.remove_company(3)
    :unrelated => add_former_name(edit register, 4, "Larch")
  }

  before = copy register
  register.mark(lookalikes(), [Pair(1, 2), Pair(1, 3)], "R. Amin", "Other owners", today) catch it {
    expect it == if meanwhile == :removed { Refusal.gone } else { Refusal.changed }
  }

  expect (register == before) == (meanwhile != :unrelated)
}

test "a removed company's marks go with it" {
  var register = marked()
  mark_different(edit register, "Marrow", "Narrow")
  mark_different(edit register, "Yarrow", "Narrow")
  register.remove_company(2)
  expect register.marks.keys() == [Pair(1, 3)]
}

test "a file keeps its marks, and is refused if one is unsigned or isn't on two of its companies" {
  text = backup.write(marked())
  expect backup.read(text) == marked()
  (from, to) = each(
    ("R. Amin", ""),
    ("Other owners", ""),
    (`"second":2`, `"second":1`),
    (`"second":2`, `"second":7`),
  )
  expect backup.read(text.replace(from, to)) is none
}
