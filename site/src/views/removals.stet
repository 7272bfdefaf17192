// Taking a deal or a matter off the register, once the person has confirmed that.
import widgets/dialog
import ../rules/ledger { CompanyId, Transfer }
import ../rules/register { SeenMatter }
import ../state/firm
import ./refusals

pub type Removal = deal(company: CompanyId, transfer: Transfer) | matter(SeenMatter)

pub action ask(removal: Removal) {
  skip if running

  (title, detail, accept) = question_about(removal)
  if not await dialog.confirm(title, detail: detail, accept: accept, is_destructive: true) {
    return
  }

  firm.change(register => match removal {
    :deal(company, transfer) => register.strike(company, transfer)
    :matter(seen) => register.remove_matter(seen)
  }) catch it {
    refusals.announce(it)
  }
}

// A register that can't be read offers nothing to edit, and the question may not fit the one that
// takes its place. Stopping the action closes it.
task drop_question {
  run while firm.is_unreadable

  ask.stop()
}

// Its title, its detail and its button.
fn question_about(removal: Removal) -> (Text, Text, Text) {
  match removal {
    :deal(_, _) => (
      "Strike out this deal?",
      "It will be as if it never happened. If the shares were sold on, add a deal instead.",
      "Strike it out",
    )
    :matter(seen) => (
      "Delete “{seen.matter.title}”?",
      "Its parties will be left out of every check. If the work has ended, close it instead.",
      "Delete",
    )
  }
}
