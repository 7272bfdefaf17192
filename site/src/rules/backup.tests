import ./helpers { buy, dispute, register_of }

fn firm() -> Register {
  var register = register_of(["Alder", "Birch"])
  buy(edit register, "Alder", 60.25, "Birch")
  register.save_matter(none, dispute(register, "Alder", "Birch"))
  register
}

expect read(write(firm())) == firm()
expect read(json.encode(firm())) == firm()
expect read(json.encode(Register())) == Register()
expect read(each("", "\{}", "[1]", `{"name":"Alder"}`, `{"companies":[]}`)) is none

test "a file that's been edited to break a rule is refused" {
  (from, to) = each(
    ("60.25", "100.01"),
    (`"share":100.00`, `"share":60.24`),
    ("Birch", "ALDER"),
    ("Birch", "Alder"),
    (`"company":1`, `"company":2`),
    (`"company":1`, `"company":7`),
    (`"opponents":[2]`, `"opponents":[7]`),
  )
  expect read(each(write(firm()), json.encode(firm())).replace(from, to)) is none
}
