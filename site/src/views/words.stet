// How the page words what's in the register.
import ../rules/ledger { Holder, Stake }
import ../rules/percent
import ../rules/register { Register }

pub fn holder(register: Register, who: Holder) -> Text {
  match who {
    :company(id) => register.name_of(id)
    :independent => "Independent holders"
    :untraced => "Untraced holders"
  }
}

pub fn stake(register: Register, held: Stake) -> Text {
  "{percent.show(held.share)} {holder(register, held.holder)}"
}
