import ./helpers { briefly, buy, date, dispute, register_of, sale }

// The firm has acted since 2020 for Alder against Birch, and for Cedar against Damson.
fn firm() -> Register {
  var register = register_of(["Alder", "Birch", "Cedar", "Damson", "Parent"])
  register.save_matter(none, dispute(register, "Alder", "Birch"))
  register.save_matter(none, dispute(register, "Cedar", "Damson"))
  register
}

fn changes(before: Register, day: Str, seller: Str, buyer: Str, company: Str) -> List<Text> {
  deal = sale(before, day, seller, buyer, 60, company)
  impact = Impact(before, Directory(before), Trial(before, deal))
  impact.raised.map(it => "{it.day} {briefly(before, it)}")
    + impact.ended.map(it => "ends {briefly(before, it)}")
    + impact.doubts.map(it => "doubt {briefly(before, it)}")
}

test "a conflict that was there already isn't raised again" {
  var register = firm()
  buy(edit register, "Alder", 60, "Birch")
  expect changes(register, "2025-01-01", "independent", "Parent", "Alder") == []
  expect changes(register, "2025-01-01", "independent", "Birch", "Damson")
    == ["2025-01-01 conflict Alder/Damson"]
}

test "a sale can end one conflict and raise another" {
  var register = firm()
  buy(edit register, "Alder", 60, "Birch")
  expect changes(register, "2025-01-01", "Alder", "Cedar", "Birch")
    == ["2025-01-01 conflict Cedar/Birch", "ends conflict Alder/Birch"]
}

test "a point for review that hardens into a conflict is raised" {
  var register = firm()
  buy(edit register, "Alder", 25, "Birch")
  expect changes(register, "2025-01-01", "independent", "Alder", "Birch")
    == ["2025-01-01 conflict Alder/Birch"]
}

test "a backdated deal raises its conflict on the day that the matter opened" {
  expect changes(firm(), "2015-01-01", "independent", "Alder", "Birch")
    == ["2020-01-01 conflict Alder/Birch"]
}

test "a deal that's harmless by itself raises a conflict once a later one completes" {
  var register = firm()
  buy(edit register, "Parent", 60, "Birch", day: "2030-01-01")
  expect changes(register, "2025-01-01", "independent", "Parent", "Alder")
    == ["2030-01-01 conflict Alder/Birch"]
}

test "a buyer whose own owners are unknown is for review" {
  var register = firm()
  _ = register.add_company("Shadow")
  expect changes(register, "2025-01-01", "independent", "Shadow", "Alder")
    == ["2025-01-01 review Alder untraced in Shadow"]
}

test "an opponent's untraced shares leave a doubt over any deal, since the buyer may hold them" {
  var register = firm()
  register.record(sale(register, "2020-01-01", "independent", "untraced", 60, "Birch"))
  expect changes(register, "2025-01-01", "independent", "Parent", "Alder")
    == ["doubt review Birch untraced in Birch"]
}

test "a deal isn't clear if the company that's sold will be untraced on a later day" {
  var register = firm()
  _ = register.add_company("Elm")
  register.record(sale(register, "2000-01-01", "untraced", "independent", 100, "Elm"))
  register.record(sale(register, "2030-01-01", "independent", "untraced", 60, "Parent"))
  expect changes(register, "2025-01-01", "independent", "Parent", "Elm")
    == ["doubt review Elm untraced in Parent"]
}

test "a company that a deal leaves untraced is so from that day, and not once it's a party" {
  var register = firm()
  _ = register.add_company("Shadow")
  deal = sale(register, "2015-01-01", "independent", "Shadow", 60, "Alder")
  impact = Impact(register, Directory(register), Trial(register, deal))
  expect (impact.raised + impact.doubts).map(it => "{it.day} {briefly(register, it)}")
    == ["2015-01-01 review Alder untraced in Shadow"]
}

test "a seller that keeps a significant stake ends the conflict, but isn't clear" {
  var register = firm()
  buy(edit register, "Alder", 90, "Birch")
  expect changes(register, "2025-01-01", "Alder", "Parent", "Birch")
    == ["2025-01-01 review Alder/Birch", "ends conflict Alder/Birch"]
}

test "tracing only some of the shares doesn't end the point" {
  var register = firm()
  register.record(sale(register, "2020-01-01", "independent", "untraced", 70, "Birch"))
  expect changes(register, "2025-01-01", "untraced", "Parent", "Birch")
    == ["doubt review Birch untraced in Birch"]
}

test "a sale from one untraced owner to another doesn't end the point" {
  var register = firm()
  _ = register.add_company("Shadow")
  _ = register.add_company("Murky")
  buy(edit register, "Shadow", 60, "Alder")
  expect changes(register, "2025-01-01", "Shadow", "Murky", "Alder")
    == ["2025-01-01 review Alder untraced in Murky"]
}

// Parent owns Alder, and may have been entered again as Parent Inc.
fn firm_with_second_record() -> Register {
  var register = firm()
  _ = register.add_company("Parent Inc")
  register.record(sale(register, "2000-01-01", "untraced", "independent", 100, "Parent Inc"))
  buy(edit register, "Parent", 100, "Alder")
  register
}

test "a stake that's known doesn't hide a deal that may put the two in one family" {
  var register = firm_with_second_record()
  buy(edit register, "Alder", 25, "Birch")
  expect changes(register, "2025-01-01", "independent", "Parent Inc", "Birch")
    == ["2025-01-01 review Alder/Birch"]
}

test "a point is raised again, and hasn't ended, when a guess and a stake take each other's place" {
  (seller, buyer) = each(("Parent", "Parent Inc"), ("Parent Inc", "Parent"))
  var register = firm_with_second_record()
  register.policy.control = 75
  buy(edit register, seller, 60, "Birch")
  expect changes(register, "2025-01-01", seller, buyer, "Birch")
    == ["2025-01-01 review Alder/Birch"]
}

test "a point that rests on a guess isn't raised by another deal, and ends with its own" {
  var register = firm_with_second_record()
  buy(edit register, "Parent Inc", 60, "Birch")
  expect changes(register, "2025-01-01", "independent", "Birch", "Damson")
    == ["2025-01-01 review Alder/Damson"]
  expect changes(register, "2025-01-01", "Parent Inc", "independent", "Birch")
    == ["ends review Alder/Birch"]
}

test "a point hasn't ended while the client's lookalike still ties the pair" {
  var register = firm()
  _ = register.add_company("Alder Inc")
  register.record(sale(register, "2000-01-01", "untraced", "independent", 100, "Alder Inc"))
  register.policy.control = 75
  buy(edit register, "Alder", 60, "Birch")
  expect changes(register, "2025-01-01", "Alder", "Alder Inc", "Birch")
    == ["2025-01-01 review Alder/Birch"]
}

test "a deal is tried from its earliest transfer" {
  late = sale(firm(), "2026-01-01", "independent", "Alder", 10, "Birch")
  early = sale(firm(), "2025-01-01", "independent", "Alder", 60, "Birch")
  deal = Deal { ..late, transfers: late.transfers + early.transfers }
  expect Trial(firm(), deal).day == date("2025-01-01")
}
