import ./backup
import ./directory { Directory }
import ./helpers { buy, clashes_among, consent_to, date, dispute, merge_into, register_of }
import ./register { Register }
import ./screening { findings_on, screen }
import ./snapshot { Snapshot }
import ./standing

// The page wrote this file before it made guesses. Alder has 25% of its opponent Birch, and Alder
// Inc, another opponent, has 30%. There's a decision on each.
const old_file: [u8] = embed "saved_before_guesses.json"

fn clashes(register: Register) -> List<Clash> {
  clashes_among(screen(Snapshot(register, Directory(register), date("2025-01-01"))))
}

fn decided(register: Register) -> List<Bool> {
  found = findings_on(register, Directory(register), date("2025-01-01"))
  standing.with_decisions(register, Directory(register), found).map(it => it.1 is not none)
}

// Consents to each clash, and then saves the register to a file and opens it again.
fn saved_with_consents(take register: Register) -> Register {
  for clash in clashes(register) { register.decide(consent_to(clash, date("2025-01-01"))) }

  backup.read(backup.write(register)) else panic("a file reads back")
}

test "an old file keeps its decisions, even on a pair that a guess brings closer" {
  register = backup.read(old_file.utf8_lossy()) else panic("an old file opens")
  expect clashes(register).map(it => it.closer is not none) == [true, false]
  expect decided(register) == [true, true]
}

test "the browser's text from then still opens too" {
  file = old_file.utf8_lossy()
  stored =
    file.trim().strip_prefix(`{"client_families":`)?.strip_suffix("}") else panic("it's a file")
  expect backup.decode_stored(stored) is some(register) and register == backup.read(file)
}

test "a decision on a stake lapses once a guess may put the two in one family" {
  var register = register_of(["Alder", "Birch", "Alder Inc"])
  register.save_matter(none, dispute(register, "Alder", "Birch"))
  buy(edit register, "Alder", 25, "Birch")
  register = saved_with_consents(register)
  buy(edit register, "Alder Inc", 25, "Birch")
  expect decided(register) == [true]
  buy(edit register, "Alder Inc", 0.01, "Birch")
  expect decided(register) == [false]
  expect decided(saved_with_consents(register)) == [true]
}

test "a merge lapses a decision that names the other record, as a party or on its path" {
  (other, kept, stands) = each(
    ("Alder", "Elm", false),
    ("Damson", "Elm", false),
    ("Elm", "Alder", true),
    ("Elm", "Damson", true),
  )
  var register = register_of(["Alder", "Birch", "Damson", "Elm"])
  register.save_matter(none, dispute(register, "Alder", "Birch"))
  buy(edit register, "Alder", 60, "Damson")
  buy(edit register, "Damson", 60, "Birch")
  if other == "Damson" { buy(edit register, "Alder", 60, "Elm") }
  register = saved_with_consents(register)
  merge_into(edit register, other, kept)
  expect decided(register) == [stands]
}
