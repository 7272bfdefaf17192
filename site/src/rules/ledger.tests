import time { Date }

fn march(day: Int) -> Date { Date.of(2026, 3, day) else panic("March has 31 days") }

fn sale(day: Int, seller: Holder, buyer: Holder, share: Share) -> Transfer {
  Transfer { day: march(day), seller, buyer, share }
}

fn stake(holder: Holder, share: Percent) -> Stake { Stake { holder, share } }

test "shares are untraced until a deal, and change hands on its date" {
  ledger = Ledger.of([sale(5, :untraced, :company(1), 60), sale(9, :company(1), :company(2), 60)])
  expect ledger.stakes_on(march(4)) == [stake(:untraced, 100)]
  expect ledger.stakes_on(march(8)) == [stake(:untraced, 40), stake(:company(1), 60)]
  expect ledger.stakes_on(march(9)) == [stake(:untraced, 40), stake(:company(2), 60)]
}

test "a hundredth of a percent too much is refused" {
  first = sale(5, :untraced, :company(1), 60)
  expect Ledger.of([first, sale(5, :untraced, :company(2), 40)]).transfers.size == 2
  expect Ledger.of([first, sale(5, :untraced, :company(2), 40.01)]) fails Oversold { .. }
}

test "a backdated stake that fits its own date is refused if it overfills a later one" {
  later = sale(20, :untraced, :company(1), 60)
  expect Ledger.of([later, sale(5, :untraced, :company(2), 50)]) fails Oversold { .. }
}

test "shares can't be sold before they're bought" {
  purchase = sale(9, :untraced, :company(1), 60)
  expect Ledger.of([purchase, sale(8, :company(1), :company(2), 10)]) fails Oversold { .. }
}

test "a saved ledger that's over 100% can't be read" {
  saved = json.encode(Ledger.of([
    sale(5, :untraced, :company(1), 60), sale(6, :untraced, :independent, 40),
  ]))
  expect json.try_decode<Ledger>(saved) is not none
  expect json.try_decode<Ledger>(saved.replace("40", "41")) is none
}
