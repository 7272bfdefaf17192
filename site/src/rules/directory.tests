import ./helpers { date, register_of }
import ./register { FormerName }

test "any two records with similar current or former names make one guess" {
  var register = register_of(["Alder LP", "Birch", "Alder L.P.", "Cedar", "Damson", "Alder Inc"])
  register.rename(2, "Birch", [FormerName { name: "Larch Ltd", until: date("2015-01-01") }])
  register.rename(5, "Damson", [FormerName { name: "Larch Ltd", until: date("2009-01-01") }])
  directory = Directory(register)
  expect directory.guesses.map(it => (it.first, it.second)) == [(1, 3), (2, 5), (1, 6), (3, 6)]
  expect directory.identities(3).map(it => it.company) == [3, 1, 6]
}
