import ./helpers { buy, date, dispute, id_of, register_of, sale }

fn only(name: Str) -> Names { Names { current: name, former: [] } }

test "a company needs a name of its own" {
  var register = register_of(["Alder Ltd", "Birch"])
  expect register.add_company(" \u{a0}") fails Refusal.blank_name
  expect register.add_company("alder  LTD") fails Refusal.name_taken
  expect register.rename(2, only("Birch"), only("Alder Ltd")) fails Refusal.name_taken
  register.rename(1, only("Alder Ltd"), only(" ALDER  Ltd"))
  expect register.name_of(1) == "ALDER Ltd"
}

test "a company can't buy its own shares, or sell to itself" {
  var register = register_of(["Alder", "Birch"])
  expect buy(edit register, "Alder", 10, "Alder") fails Refusal.own_shares
  expect register.record(
    sale(register, "2020-01-01", "Alder", "Alder", 10, "Birch")
  ) fails Refusal.same_holder
}

test "a purchase can't be struck out while a later sale needs its shares" {
  var register = register_of(["Alder", "Birch", "Cedar"])
  untouched = copy register
  purchase = sale(register, "2010-01-01", "independent", "Alder", 60, "Cedar")
  resale = sale(register, "2011-01-01", "Alder", "Birch", 60, "Cedar")
  register.record(purchase)
  register.record(resale)
  expect register.strike(3, purchase.transfers[0]) fails Refusal.oversold(_)
  register.strike(3, resale.transfers[0])
  register.strike(3, purchase.transfers[0])
  expect register == untouched
}

test "an owner or a party can't be removed" {
  var register = register_of(["Alder", "Birch", "Cedar", "Damson"])
  buy(edit register, "Alder", 5, "Birch")
  register.save_matter(none, dispute(register, "Cedar", "Damson"))
  expect register.remove_company(1) fails Refusal.holds_shares(2)
  expect register.remove_company(4) fails Refusal.in_a_matter(5)
  register.remove_company(2)
  register.remove_company(1)
  expect register.companies.keys() == [3, 4]
}

test "a matter has to make sense" {
  var register = register_of(["Alder", "Birch"])
  good = dispute(register, "Alder", "Birch")
  expect register.save_matter(none, Matter { ..good, title: " " }) fails Refusal.blank_title
  expect register.save_matter(none, Matter { ..good, clients: [] }) fails Refusal.no_client
  expect register.save_matter(none, Matter { ..good, opponents: [1] }) fails Refusal.on_both_sides
  expect register.save_matter(none, Matter { ..good, opponents: [9] }) fails Refusal.gone
  expect register.save_matter(none, Matter {
    ..good,
    closed: date("2019-12-31"),
  }) fails Refusal.closed_before_opened

  expect register.save_matter(SeenMatter { id: 9, matter: good }, good) fails Refusal.gone
}

test "a matter's status turns on its dates and the firm's look-back" {
  matter = Matter {
    ..dispute(register_of(["Alder", "Birch"]), "Alder", "Birch"),
    closed: date("2021-06-15"),
  }

  days = ["2019-12-31", "2020-01-01", "2021-06-14", "2021-06-15", "2023-06-14", "2023-06-15"]
  expect days.map(day => matter.status(date(day), Policy {}))
    == [:not_yet_open, :open, :open, :recently_closed, :recently_closed, :closed]
}

test "a matter is only replaced or deleted by someone who has seen it as it is" {
  var register = register_of(["Alder", "Birch"])
  register.save_matter(none, dispute(register, "Alder", "Birch"))
  seen = SeenMatter { id: 3, matter: register.matters[3] }
  changed = Matter { ..seen.matter, closed: date("2021-01-01") }
  register.save_matter(seen, changed)
  expect register.save_matter(seen, seen.matter) fails Refusal.changed
  expect register.remove_matter(seen) fails Refusal.changed
  register.remove_matter(SeenMatter { ..seen, matter: changed })
  expect register.matters.is_empty()
}

test "a deal in a company's shares doesn't stop its names from being changed" {
  var register = register_of(["Alder", "Birch"])
  seen = register.companies[2].all_names()
  buy(edit register, "Alder", 60, "Birch")
  register.rename(2, seen, only("Cedar"))
  expect register.rename(2, seen, only("Damson")) fails Refusal.changed
  expect register.name_of(2) == "Cedar"
}
