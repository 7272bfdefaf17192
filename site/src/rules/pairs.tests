import ./helpers { add_former_name, mark_different, register_of }
import ./register { Names }

fn described(register: Register) -> List<Text> {
  listed(register, Directory(register)).map(it => {
    (first, second) = (register.name_of(it.pair.first), register.name_of(it.pair.second))
    "{first}/{second} {it.is_settled} {it.mark?.marked_by else "-"}"
  })
}

test "each pair is listed once, with the unsettled ones first" {
  var register = register_of(["Yarrow", "Narrow", "Alder", "Marrow"])
  add_former_name(edit register, 1, "Harrow")
  mark_different(edit register, "Marrow", "Narrow")
  expect described(register)
    == ["Yarrow/Marrow false -", "Yarrow/Narrow false -", "Narrow/Marrow true R. Amin"]
  add_former_name(edit register, 2, "Larch")
  expect described(register)[0] == "Narrow/Marrow false R. Amin"
}

test "a marked pair stays on the list when its names are no longer similar" {
  var register = register_of(["Alder", "Birch"])
  add_former_name(edit register, 2, "Alder Inc")
  mark_different(edit register, "Alder", "Birch")
  register.rename(2, register.companies[2].all_names(), Names { current: "Birch", former: [] })
  expect described(register) == ["Alder/Birch true R. Amin"]
}
