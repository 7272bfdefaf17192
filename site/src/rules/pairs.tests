import ./backup
import ./helpers { add_former_name, buy, date, mark_different, register_of }
import ./intake { Proposal, check_matter }
import ./register { Names }

fn described(register: Register) -> List<Text> {
  listed(register, Directory(register)).map(it => {
    (first, second) = (register.name_of(it.pair.first), register.name_of(it.pair.second))
    "{first}/{second} {it.is_settled} {it.mark?.marked_by else "-"}"
  })
}

test "each pair is listed once, with the unsettled ones first" {
  var register = register_of(["Yarrow", "Narrow", "Alder", "Marrow"])
  add_former_name(edit register, 1, "Harrow")
  mark_different(edit register, "Marrow", "Narrow")
  expect described(register)
    == ["Yarrow/Marrow false -", "Yarrow/Narrow false -", "Narrow/Marrow true R. Amin"]
  add_former_name(edit register, 2, "Larch")
  expect described(register)[0] == "Narrow/Marrow false R. Amin"
}

test "a marked pair stays on the list when its names are no longer similar" {
  var register = register_of(["Alder", "Birch"])
  add_former_name(edit register, 2, "Alder Inc")
  mark_different(edit register, "Alder", "Birch")
  register.rename(2, register.companies[2].all_names(), Names { current: "Birch", former: [] })
  expect described(register) == ["Alder/Birch true R. Amin"]
}

// For each finding, the ids of the pairs that it rests on.
fn led_to(register: Register, client: Str, opponent: Str) -> List<Text> {
  proposal = Proposal { clients: [client], opponents: [opponent] }
  check_matter(register, Directory(register), proposal, date("2025-01-01"))
    .map(found => behind(register, found).map(it => "{it.first}={it.second}").join(" "))
}

test "a point leads to a party's lookalike, and to the guess on its path" {
  var register = register_of(["Alder", "Alder Inc", "Birch", "Birch Inc", "Cedar"])
  buy(edit register, "Alder Inc", 100, "Birch")
  buy(edit register, "Birch Inc", 100, "Cedar")
  expect led_to(register, "Alder", "Cedar") == ["1=2 3=4", "1=2"]
  expect led_to(register, "Cedar", "Alder") == ["1=2 3=4", "1=2"]

  // A name that no record has is no pair's fault.
  expect led_to(register, "Aldar", "Cedar") == ["3=4", ""]
}

test "a stake's second path leads to its guess, and a conflict leads to none" {
  var register = register_of(["Alder", "Birch", "Birch Inc", "Cedar"])
  buy(edit register, "Birch", 100, "Alder")
  buy(edit register, "Birch", 30, "Cedar")
  buy(edit register, "Birch Inc", 30, "Cedar")
  expect led_to(register, "Alder", "Cedar") == ["2=3"]
  buy(edit register, "Birch", 30, "Cedar")
  expect led_to(register, "Alder", "Cedar") == [""]
}

test "a former name doesn't lead to a pair that's already marked" {
  var register = register_of(["Alder", "Birch", "Cedar"])
  add_former_name(edit register, 2, "Alder")
  expect led_to(register, "Alder", "Cedar") == ["1=2"]
  mark_different(edit register, "Alder", "Birch")
  expect led_to(register, "Alder", "Cedar") == [""]
}

const old_file: [u8] = embed "saved_before_guesses.json"

test "a file from before there were marks opens with every pair unsettled" {
  register = backup.read(old_file.utf8_lossy()) else panic("an old file opens")
  expect described(register) == ["Alder/Alder Inc false -"]
}
