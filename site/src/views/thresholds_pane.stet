// The firm's thresholds.
import widgets/toasts
import ../rules/percent { Share }
import ../rules/policy { ControlThreshold, Months, Policy }
import ../state/firm
import ./refusals

// The key starts the form over when the thresholds change some other way, such as by Undo.
pub view ThresholdsPane() {
  saved = firm.register.policy

  <ThresholdsForm saved={saved} key="{saved.control} {saved.significant} {saved.lookback_months}"/>
}

view ThresholdsForm(saved: Policy) {
  var control: ControlThreshold? = saved.control
  var significant: Share? = saved.significant
  var months: Months? = saved.lookback_months

  fn apply() {
    wanted = Policy {
      control: @control else return,
      significant: @significant else return,
      lookback_months: @months else return,
    }

    firm.change(register => register.policy = wanted) catch it { return refusals.announce(it) }
    toasts.show("The thresholds are applied.")
  }

  <form class="card thresholds" on.submit={apply()}>
    <h2>"The firm's thresholds"</h2>
    <label>
      "Control is more than (%)"
      <input required inputmode="decimal" value={edit @control}/>
    </label>
    <p class="muted">
      "A company's own shares are added to those of every company that it controls. A client and an opponent under the same control are a conflict."
    </p>
    <label>
      "A significant stake is at least (%)"
      <input required inputmode="decimal" value={edit @significant}/>
    </label>
    <p class="muted">
      "If one side's family holds this much of the other side, or of a company that controls it, a lawyer has to review it."
    </p>
    <label>
      "Past clients count for (months)"
      <input required inputmode="numeric" value={edit @months}/>
    </label>
    <p class="muted">
      "For this long after a client's last matter closes, its ties to an opponent are for review."
    </p>
    <footer><button class="primary">"Apply"</button></footer>
  </form>
  <p class="muted">"No threshold makes incomplete ownership or a similar name clear."</p>
}
