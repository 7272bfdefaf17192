test "only case and spacing leave a name the same" {
  expect Name("  pellam   SPRINKLERS ltd ").is_same(Name("Pellam Sprinklers Ltd"))
  expect not Name(
    each("Pellam Sprinklers Limited", "Pellam Sprinklers Inc", "Péllam Sprinklers Ltd")
  ).is_same(Name("Pellam Sprinklers Ltd"))
}

test "a name resembles the ways in which people get it wrong" {
  typed = each(
    "Pellam Sprinklers, Inc.",
    "Pelam Sprinklers",
    "Pellam Spirnklers",
    "Pellam",
    "Sprinklers Pellam",
    "PellamSprinklers",
    "Péllam–Sprinklers S.A.",
    "The Pellam Sprinkler Group",
    "Pellam Sprinklers (Europe) Ltd",
  )
  expect Name(typed).resembles(Name("Pellam Sprinklers Ltd"))
}

test "a group resembles its holding company" {
  expect Name("Vesper Group").resembles(Name("Vesper Holdings SA"))
}

test "sharing a trade or a legal form isn't a resemblance" {
  typed = each("Juniper Sprinklers Ltd", "Pellam Valves Ltd", "Ltd", "&", "")
  expect not Name(typed).resembles(Name("Pellam Sprinklers Ltd"))
}

test "initials have to match exactly" {
  expect not Name("ABC Ltd").resembles(Name("ABD Ltd"))
  expect Name("ABC Ltd").resembles(Name("A.B.C. plc"))
}

test "names in other alphabets are compared by their letters" {
  expect Name("Заречмаш").resembles(Name("Заречмаж"))
  expect not Name("Заречмаш").resembles(Name("Лугторг"))
}

test "resemblance goes both ways" (a: Text, b: Text) {
  expect Name(a).resembles(Name(a))
  expect Name(a).resembles(Name(b)) == Name(b).resembles(Name(a))
}
