import ./directory { Directory }
import ./helpers {
  add_former_name, buy, clashes_among, consent_to, date, dispute, mark_different, register_of,
}
import ./matter { Matter }
import ./screening { findings_on }
import ./standing

fn firm() -> Register {
  var register = register_of(["Alder", "Birch"])
  buy(edit register, "Alder", 60.25, "Birch")
  register.save_matter(none, dispute(register, "Alder", "Birch"))
  register
}

expect read(write(firm())) == firm()
expect read(json.encode(firm())) == firm()
expect read(json.encode(Register())) == Register()
expect read(each("", "\{}", "[1]", `{"name":"Alder"}`, `{"companies":[]}`)) is none

test "a file that's been edited to break a rule is refused" {
  (from, to) = each(
    ("60.25", "100.01"),
    (`"share":100.00`, `"share":60.24`),
    ("Birch", "ALDER"),
    ("Birch", "Alder"),
    (`"company":1`, `"company":2`),
    (`"company":1`, `"company":7`),
    (`"opponents":[2]`, `"opponents":[7]`),
  )
  expect read(each(write(firm()), json.encode(firm())).replace(from, to)) is none
}

// It has every field that's ever saved, since Alder's stake in Birch is control under a guess.
fn full_firm() -> Register {
  var register = register_of(["Alder", "Birch", "Alder Inc", "Cedar"])
  buy(edit register, "Alder", 25, "Birch")
  buy(edit register, "Alder Inc", 30, "Birch")
  add_former_name(edit register, 4, "Birch plc")
  mark_different(edit register, "Birch", "Cedar")
  register.save_matter(none, Matter {
    ..dispute(register, "Alder", "Birch"),
    closed: date("2030-01-01"),
  })

  (seen, directory, day) = (copy register, Directory(register), date("2025-01-01"))
  made = consent_to(clashes_among(findings_on(seen, directory, day))[0], day, read_on: day)
  standing.record(edit register, seen, directory, made)
  register
}

// The text with one of its `marks` replaced, for each of them.
fn with_one_changed(text: Str, mark: Str, changed: Str) -> List<Text> {
  parts = text.split_text(mark).list()
  List.filled_by(
    parts.size - 1,
    at => parts[..at + 1].join(mark) + changed + parts[at + 1..].join(mark),
  )
}

test "a text is refused if any one field is misspelt, or any object has one more" {
  text = each(write(full_firm()), json.encode(full_firm()))
  expect read(text) == full_firm()
  expect ["until", "closed", "marked_by", "guess", "since"].all(it => text.contains("\"{it}\":"))
  (mark, changed) = each((`":`, `x":`), (`{"`, `{"extra":[],"`), ("}", `,"extra":null}`))
  expect with_one_changed(text, mark, changed).count(it => read(it) is not none) == 0
}

test "a text needs its list of companies and its list of matters, but no later field" {
  (start, end) = each(("", ""), (`{"client_families":`, "}"))
  expect read(start + `{"companies":[],"matters":[]}` + end) == Register()
  lacking = each(
    "\{}",
    `{"companies":[]}`,
    `{"matters":[]}`,
    `{"companies":null,"matters":[]}`,
    `{"companies":[],"matters":null}`,
  )
  expect read(start + lacking + end) is none
}
