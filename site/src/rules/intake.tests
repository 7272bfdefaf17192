import ./helpers { add_former_name, briefly, buy, date, dispute, mark_different, register_of, sale }
import ./percent { Share }

// The firm acts for Alder against Birch. Alder owns Cedar, which used to be Larch.
fn firm() -> Register {
  var register = register_of(["Alder", "Birch", "Cedar", "Damson", "Elm"])
  register.save_matter(none, dispute(register, "Alder", "Birch"))
  add_former_name(edit register, 3, "Larch")
  buy(edit register, "Alder", 100, "Cedar")
  register
}

fn checked(register: Register, client: Str, opponent: Str) -> List<Text> {
  proposal = Proposal { clients: [client], opponents: [opponent] }
  check_matter(register, Directory(register), proposal, date("2025-01-01"))
    .map(it => briefly(register, it))
}

test "strangers whose owners are all known are clear, and so is more of the same work" {
  expect checked(firm(), "damson", " Elm ") == []
  expect checked(firm(), "Cedar", "Birch") == []
}

test "a proposal is set against the clients, the opponents and itself" {
  expect checked(firm(), "Damson", "Cedar") == ["conflict Alder/Cedar"]
  expect checked(firm(), "Birch", "Elm") == ["conflict Birch/Birch"]
  expect checked(firm(), "Elm", "Elm") == ["conflict Elm/Elm"]
}

test "a former name finds the conflict, and still has to be confirmed" {
  expect checked(firm(), "Damson", "Larch") == ["conflict Alder/Larch", "review Larch as Cedar"]
  expect checked(firm(), "Larch", "Elm") == ["review Larch as Cedar"]
}

test "a similar name is never clear, and never a certain conflict" {
  expect checked(firm(), "Damsen", "Elm") == ["review Damsen as Damson"]
  expect checked(firm(), "Damson", "Ceder") == ["review Alder/Ceder", "review Ceder as Cedar"]
}

test "an exact name isn't clear while another company looks like it" {
  var register = firm()
  _ = register.add_company("Damson Inc")
  _ = register.add_company("Larch Inc")
  expect checked(register, "Damson", "Elm") == ["review Damson as Damson Inc"]
  expect checked(register, "Cedar", "Elm") == ["review Cedar as Larch Inc"]
}

test "a mark only changes what the two records' current names bring up" {
  var register = register_of(["Marrow", "Yarrow", "Narrow", "Elm"])
  add_former_name(edit register, 2, "Harrow")
  mark_different(edit register, "Marrow", "Yarrow")
  expect checked(register, "yarrow", "Elm") == ["review yarrow as Narrow"]
  expect checked(register, "Marrow", "Elm") == ["review Marrow as Narrow"]
  typed = each("Barrow", "Harrow", "Yarrow Ltd")
  expect checked(register, typed, "Elm") == ["review {typed} as Marrow+Yarrow+Narrow"]
}

test "a marked record is still brought up by its former name, and so is its conflict" {
  var register = firm()
  _ = register.add_company("Larch")
  register.record(sale(register, "2000-01-01", "untraced", "independent", 100, "Larch"))
  mark_different(edit register, "Larch", "Cedar")
  expect checked(register, "Damson", "Larch") == ["conflict Alder/Larch", "review Larch as Cedar"]
  expect checked(register, "Cedar", "Elm") == []
}

test "a name that nobody has recorded isn't clear" {
  expect checked(firm(), "Damson", "Walnut") == ["review Walnut unlisted"]
}

test "untraced shares on either side stop a proposal from being clear" {
  company = each("Alder", "Birch", "Damson", "Elm")
  var register = firm()
  register.record(sale(register, "2020-01-01", "independent", "untraced", 0.01, company))
  expect checked(register, "Damson", "Elm") == ["review {company} untraced in {company}"]
}

test "a deal that has yet to complete is reported with its date" {
  var register = firm()
  buy(edit register, "Cedar", 51, "Elm", day: "2099-07-01")
  proposal = Proposal { clients: ["Damson"], opponents: ["Elm"] }
  found = check_matter(register, Directory(register), proposal, date("2025-01-01"))
  expect found.map(it => "{it.day} {briefly(register, it)}") == ["2099-07-01 conflict Alder/Elm"]
}

// The path that's shown when Alder has 25% of one company, and `share` of one that's entered later.
fn path_to(typed: Str, earlier: Str, later: Str, share: Share) -> List<Text> {
  var register = register_of(["Alder", "Birch", "Damson", earlier, later])
  register.save_matter(none, dispute(register, "Alder", "Birch"))
  buy(edit register, "Alder", 25, earlier)
  buy(edit register, "Alder", share, later)
  proposal = Proposal { clients: ["Damson"], opponents: [typed] }
  found = check_matter(register, Directory(register), proposal, date("2025-01-01"))
  :clash(clash) = found[0].issue else panic("a clash is listed first")
  clash.path.second.map(it => "{it.share()} {register.name_of(it.company)}")
}

test "a stake in a lookalike doesn't hide one in the company that was named" {
  expect path_to("Elm Ltd", "Elm Inc", "Elm Ltd", 45) == ["45.00 Elm Ltd"]
}

test "a stake in one lookalike doesn't hide that another is a client's subsidiary" {
  expect path_to("Elm", "Elm Foods", "Elm Ships", 100) == ["100.00 Elm Ships"]
}
