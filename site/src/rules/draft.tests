import ./helpers { buy, date, register_of }

// Alder owns Birch and Cedar. Elm is the buyer, and Damson is for sale.
fn firm() -> Register {
  var register = register_of(["Alder", "Birch", "Cedar", "Damson", "Elm"])
  buy(edit register, "Alder", 100, "Birch")
  buy(edit register, "Alder", 100, "Cedar")
  register
}

fn offer() -> DealDraft {
  DealDraft { company: 4, buyer: :company(5), day: date("2025-01-01") }
}

fn sales(register: Register) -> List<(Holder, Text)> {
  offer().finish(offer().lots(register)).transfers.map(it => (it.seller, percent.show(it.share)))
}

test "every part of a combined holding is sold" {
  var register = firm()
  buy(edit register, "Birch", 25, "Damson")
  buy(edit register, "Cedar", 30, "Damson")
  expect sales(register) == [(:company(3), "30%"), (:company(2), "25%")]
}

test "a company with no parent is bought from its outside holders, if they have enough" {
  var register = firm()
  buy(edit register, "Birch", 25, "Damson")
  expect sales(register) == [(:independent, "75%")]
  buy(edit register, "Birch", 25, "Damson")
  expect sales(register) == [(:independent, "50%"), (:company(2), "50%")]
}

test "a typed amount isn't dropped when the date moves to before the seller had it" {
  var register = firm()
  buy(edit register, "Birch", 60, "Damson", day: "2026-01-01")
  draft = DealDraft { ..offer(), typed: Map.of([2], id => (Holder.company(id), "60")) }
  expect draft.finish(draft.lots(register)) fails Unfinished.more_than_held(_)
}
