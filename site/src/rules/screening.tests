import ./directory { Directory }
import ./helpers { add_former_name, briefly, buy, date, dispute, mark_different, register_of }
import ./matter { Matter }
import ./register { Register, SeenMatter }

fn screened(register: Register, day: Str = "2025-01-01") -> List<Text> {
  screen(Snapshot(register, Directory(register), date(day))).map(it => briefly(register, it))
}

// The firm acts for Alder against Birch, and for Cedar against Damson.
fn two_disputes() -> Register {
  var register = register_of(["Alder", "Birch", "Cedar", "Damson", "Parent"])
  register.save_matter(none, dispute(register, "Alder", "Birch"))
  register.save_matter(none, dispute(register, "Cedar", "Damson"))
  register
}

test "a client and another matter's opponent conflict from the day that they share an owner" {
  var register = two_disputes()
  buy(edit register, "Parent", 60, "Alder")
  buy(edit register, "Parent", 51, "Damson", day: "2024-05-01")
  expect screened(register, day: "2024-04-30") == []
  expect screened(register, day: "2024-05-01") == ["conflict Alder/Damson"]
}

test "two clients in one family don't conflict, and nor do two opponents" {
  var register = two_disputes()
  buy(edit register, "Alder", 100, "Cedar")
  buy(edit register, "Birch", 100, "Damson")
  expect screened(register) == []
}

test "a significant stake is for review, and is listed after the conflicts" {
  var register = two_disputes()
  buy(edit register, "Alder", 20, "Birch")
  buy(edit register, "Cedar", 51, "Damson")
  expect screened(register) == ["conflict Cedar/Damson", "review Alder/Birch"]
}

test "a past client is for review until the look-back ends, and a past opponent isn't" {
  var register = two_disputes()
  buy(edit register, "Alder", 100, "Damson")
  buy(edit register, "Cedar", 100, "Birch")
  seen = SeenMatter { id: 6, matter: register.matters[6] }
  register.save_matter(seen, Matter { ..seen.matter, closed: date("2024-01-01") })
  expect screened(register, day: "2023-12-31") == ["conflict Alder/Damson", "conflict Cedar/Birch"]
  expect screened(register, day: "2025-12-31") == ["review Alder/Damson"]
  expect screened(register, day: "2026-01-01") == []
}

test "a client's subsidiary with a name like an opponent's old one is for review" {
  var register = two_disputes()
  buy(edit register, "Alder", 100, "Parent")
  add_former_name(edit register, 4, "Parrent Ltd")
  expect screened(register) == ["review Alder/Damson"]
}

test "untraced shares are for review if they're above a party, however small the stake between" {
  var register = two_disputes()
  _ = register.add_company("Shadow")
  expect screened(register) == []
  buy(edit register, "Shadow", 0.01, "Parent")
  buy(edit register, "Parent", 1, "Alder")
  buy(edit register, "Parent", 1, "Damson")
  expect screened(register)
    == ["review Alder untraced in Shadow", "review Damson untraced in Shadow"]
}

test "an owner that's entered twice is found however its accents were typed" {
  var register = register_of(["Alder", "Birch", "\u{30ac}ス Ltd", "\u{30ab}\u{3099}ス Limited"])
  register.save_matter(none, dispute(register, "Alder", "Birch"))
  buy(edit register, register.name_of(3), 100, "Alder")
  buy(edit register, register.name_of(4), 100, "Birch")
  expect screened(register) == ["review Alder/Birch"]
}

test "an owner that's entered twice is found, whatever its legal form and punctuation" {
  (first, second) = each(
    ("Co-op Foods Ltd", "Coop Foods Ltd"),
    ("AG Ltd", "AG Limited"),
    ("Corvane GmbH & Co. KG", "Corvane SE"),
    ("Corvane S. A.", "Corvane N. V."),
    ("J.P.Marrow", "JP Marrow Lane"),
  )
  var register = register_of(["Alder", "Birch", first, second])
  register.save_matter(none, dispute(register, "Alder", "Birch"))
  buy(edit register, first, 100, "Alder")
  buy(edit register, second, 100, "Birch")
  expect screened(register) == ["review Alder/Birch"]
}

fn reviewed(register: Register) -> List<Text> {
  findings_on(register, Directory(register), date("2025-01-01")).map(it => briefly(register, it))
}

test "a marked pair isn't taken as one company by way of a record that's like both" {
  opponent = each("Yarrow", "Tansy")
  var register = register_of(["Marrow", "Yarrow", "Narrow", "Tansy"])
  buy(edit register, "Yarrow", 100, "Tansy")
  register.save_matter(none, dispute(register, "Marrow", opponent))
  expect reviewed(register) == ["review Marrow/{opponent}"]
  mark_different(edit register, "Marrow", "Yarrow")
  expect reviewed(register) == []

  // The third record may still be either one.
  buy(edit register, "Narrow", 20, "Yarrow")
  expect reviewed(register) == ["review Marrow/{opponent}"]
}

test "nor by way of two such records" {
  var register = register_of(["Marrow", "Yarrow", "Narrow", "Barrow"])
  register.save_matter(none, dispute(register, "Marrow", "Yarrow"))
  mark_different(edit register, "Marrow", "Yarrow")
  expect reviewed(register) == []
}
