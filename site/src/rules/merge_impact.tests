import ./helpers {
  add_closed_and_open_matters, briefly, buy, date, dispute, id_of, merge_into, register_of, sale,
}

fn raised_by_merging_twin(before: Register) -> List<Text> {
  var after = copy before
  merge_into(edit after, "Twin", "Alder")
  merge = Merge { kept: id_of(before, "Alder"), other: id_of(before, "Twin") }
  raised(before, Directory(before), merge, after, date("2025-01-01"))
    .map(it => "{it.day} {briefly(before, it)}")
}

test "a conflict that the other record has is only new from when it would have ended" {
  var register = register_of(["Alder", "Twin", "Birch"])
  register.save_matter(none, dispute(register, "Twin", "Birch"))
  buy(edit register, "Birch", 60, "Alder")
  buy(edit register, "Birch", 60, "Twin")
  expect raised_by_merging_twin(register) == []
  register.record(sale(register, "2099-01-01", "Birch", "independent", 60, "Twin"))
  expect raised_by_merging_twin(register) == ["2099-01-01 conflict Alder/Birch"]
}

test "a client and an opponent in different matters become a conflict" {
  var register = register_of(["Alder", "Twin", "Birch", "Cedar"])
  register.save_matter(none, dispute(register, "Alder", "Birch"))
  register.save_matter(none, dispute(register, "Cedar", "Twin"))
  expect raised_by_merging_twin(register) == ["2025-01-01 conflict Alder/Alder"]
}

test "one day's conflicts are in the order that the Conflicts tab has them" {
  var register = register_of(["Alder", "Twin", "Birch", "Cedar"])
  add_closed_and_open_matters(edit register)
  buy(edit register, "Alder", 60, "Cedar")
  buy(edit register, "Twin", 60, "Birch")
  expect raised_by_merging_twin(register)
    == ["2025-01-01 conflict Alder/Birch", "2025-01-01 conflict Cedar/Birch"]
}
