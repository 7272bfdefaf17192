// What the page says when it can't do what was asked.
import locale
import widgets/toasts
import ../rules/draft { Unfinished }
import ../rules/ledger { Transfer }
import ../rules/percent
import ../rules/register { Refusal, Register }
import ../state/firm
import ./words

pub fn announce(refusal: Refusal) {
  toasts.show(explain(firm.register, refusal), kind: :error, duration: 8s)
}

pub fn explain(register: Register, refusal: Refusal) -> Text {
  match refusal {
    :blank_name => "A name can't be blank."
    :name_taken => "Another company already has that name."
    :gone => "Something that this refers to is no longer in the register."
    :changed => "Another tab has changed this since you opened it. Open it again to see the change."
    :unreadable => "The saved register can't be read, and hasn't been changed."
    :repaired =>
      "Another tab has just saved a register that can be read, so it hasn't been replaced."
    :own_shares => "A company can't buy its own shares."
    :same_holder => "The buyer and the seller are the same."
    :oversold(transfer) => oversold(register, transfer)
    :in_a_matter(id) => "It's a party to “{register.matters.get(id)?.title else "a matter"}”. Take it off that matter first."
    :holds_shares(id) =>
      "It has held shares in {register.name_of(id)}. Strike out those deals first."
    :blank_title => "Give the matter a title."
    :no_client => "Choose at least one client."
    :on_both_sides => "A company can't be both a client and an opponent in one matter."
    :closed_before_opened => "A matter can't close before it opens."
    :unsigned => "Give your name."
    :blank_reason => "Give a reason."
    :same_record => "Choose two different records."
    :marked_different => "The two are marked as different companies. Withdraw that mark first."
    :holds_other(holder, held) => "A recorded deal gives {register.name_of(holder)} shares in {register.name_of(held)}, so they can't be one company."
    :opposed(id) => "They're on opposite sides of “{register.matters.get(id)?.title else "a matter"}”, so they can't be one company."
    :stake_lost(merge, holder, day) => "On {locale.date(day)}, {register.name_of(holder)} holds more of {register.name_of(merge.other)} than of {register.name_of(merge.kept)}, and the merge would lose that stake."
    :unseen_conflict =>
      "Another tab has changed the conflicts that this would raise. Read them, and save again."
    :unseen_gap => "Another tab has changed whose ownership this would leave incomplete. Read the list, and save again."
  }
}

fn oversold(register: Register, transfer: Transfer) -> Text {
  day = locale.date(transfer.day)
  if transfer.seller == :untraced { return "The stakes would come to more than 100% on {day}." }
  seller = words.holder(register, transfer.seller)
  "That would leave {seller} short of the {percent.show(transfer.share)} that's sold on {day}."
}

pub fn ask_for(register: Register, missing: Unfinished) -> Text {
  match missing {
    :no_day => "Enter the date on which the deal completes."
    :no_buyer => "Choose a buyer."
    :no_shares => "Enter how much at least one holder sells."
    :bad_amount(seller) => "For {words.holder(register, seller)}, enter a percentage from 0 to 100, to two decimal places at most."
    :more_than_held(lot) =>
      "{words.holder(register, lot.seller)} can sell at most {percent.show(lot.held)} on that date."
  }
}
