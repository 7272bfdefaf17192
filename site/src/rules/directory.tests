import ./helpers { add_former_name, date, register_of }

test "any two records with similar current or former names make one guess" {
  var register = register_of(["Alder LP", "Birch", "Alder L.P.", "Cedar", "Damson", "Alder Inc"])
  add_former_name(edit register, 2, "Larch Ltd")
  add_former_name(edit register, 5, "Larch Ltd")
  directory = Directory(register)
  expect directory.guesses.map(it => (it.first, it.second)) == [(1, 3), (2, 5), (1, 6), (3, 6)]
  expect directory.identities(3).map(it => it.company) == [3, 1, 6]
}
