import ./helpers { buy, date, move_deal, purchase, register_of, sale }
import ./register { Refusal, Register }

// Alder buys from two sellers on one day. Each other deal has two of its company, buyer and date.
fn with_alder_buying_on(day: Str) -> Register {
  var register = register_of(["Alder", "Birch", "Cedar"])
  buy(edit register, "Birch", 30, "Cedar", day: "2005-01-01")
  buy(edit register, "Alder", 20, "Cedar", day: day)
  buy(edit register, "Birch", 5, "Cedar", day: "2010-01-01")
  register.record(sale(register, day, "Birch", "Alder", 25, "Cedar"))
  buy(edit register, "Alder", 1, "Cedar", day: "2012-01-01")
  buy(edit register, "Alder", 20, "Birch", day: "2010-01-01")
  register
}

test "a deal's rows move together, and nothing else does" {
  day = each("2005-01-01", "2009-12-31", "2010-01-01", "2012-01-01", "9999-12-31")
  var register = with_alder_buying_on("2010-01-01")
  move_deal(edit register, purchase(register, "Alder", "Cedar", "2010-01-01"), day)
  expect register == with_alder_buying_on(day)
}

test "a deal can't move to before its seller has the shares, or to after they're sold on" {
  var register = register_of(["Alder", "Birch", "Cedar"])
  buy(edit register, "Alder", 60, "Cedar", day: "2010-01-01")
  register.record(sale(register, "2015-01-01", "Alder", "Birch", 60, "Cedar"))
  untouched = copy register
  first = purchase(register, "Alder", "Cedar", "2010-01-01")
  resale = purchase(register, "Birch", "Cedar", "2015-01-01")
  expect move_deal(edit register, first, "2015-01-02") fails Refusal.oversold(_)
  expect move_deal(edit register, resale, "2009-12-31") fails Refusal.oversold(_)
  expect register == untouched
  expect move_deal(edit register, first, "2015-01-01") succeeds
}

test "a deal is only moved by someone who has seen that company's deals as they are" {
  var register = register_of(["Alder", "Birch", "Cedar"])
  buy(edit register, "Alder", 60, "Cedar")
  (deal, day) = (purchase(register, "Alder", "Cedar", "2010-01-01"), date("2011-01-01"))
  seen = copy register.companies[3].ledger

  var elsewhere = copy register
  buy(edit elsewhere, "Cedar", 1, "Birch")
  expect elsewhere.redate(seen, deal, day) succeeds

  buy(edit register, "Birch", 1, "Cedar")
  expect register.redate(seen, deal, day) fails Refusal.changed
  register.remove_company(3)
  expect register.redate(seen, deal, day) fails Refusal.gone
}
