// A proposed deal's terms, and the conflicts that it would raise.
import locale
import widgets/toasts
import ../rules/draft { DealDraft }
import ../rules/findings { Finding }
import ../rules/impact { Impact, Trial }
import ../rules/percent
import ../state/firm
import ../state/proposed_deal
import ./finding_card { FindingCard, VerdictBanner }
import ./holder_select { HolderSelect }
import ./refusals
import ./words

pub view DealPane() {
  draft = proposed_deal.draft else return
  outcome = proposed_deal.outcome else return

  <Terms draft={draft}/>
  match outcome {
    :unfinished(missing) => <p class="alert primary" role="status">
      {refusals.ask_for(firm.register, missing)}
    </p>
    :refused(refusal) => <p class="alert danger" role="alert">
      {refusals.explain(firm.register, refusal)}
    </p>
    :ready(trial) => <Consequences trial={trial}/>
  }
}

fn record() {
  if proposed_deal.trial is none { return }
  proposed_deal.record() catch refusal { return refusals.announce(refusal) }

  toasts.show("The deal is recorded.")
}

view Terms(draft: DealDraft) {
  <form class="card terms" on.submit={record()}>
    <h2>"Sale of shares in {firm.register.name_of(draft.company)}"</h2>
    <div class="pair">
      <HolderSelect
        label="Buyer"
        chosen={draft.buyer}
        except={draft.company}
        on.choose={proposed_deal.set_buyer(value)}
      />
      <label>
        "Completes on"
        <input type="date" value={draft.day} on.change={proposed_deal.set_day(value)}/>
      </label>
    </div>
    for lot in proposed_deal.lots key lot.seller.code() {
      seller = words.holder(firm.register, lot.seller)
      <div class="lot">
        <span class="seller">"From " <b>{seller}</b></span>
        <span class="input">
          <input
            inputmode="decimal"
            placeholder="0"
            aria-label="Percent from {seller}"
            value={lot.sells}
            on.input={proposed_deal.set_amount(lot.seller, value)}
          />
          <span>"%"</span>
        </span>
        <span class="held muted">"holds {percent.show(lot.held)}"</span>
      </div>
    }
    <footer>
      <button class="primary" disabled={proposed_deal.trial is none}>"Record deal"</button>
      <button type="button" on.click={proposed_deal.discard()}>"Discard"</button>
    </footer>
  </form>
}

view Consequences(trial: Trial) {
  live impact = Impact(firm.register, firm.directory, trial)
  live title = if @impact.raised.is_empty() and not @impact.doubts.is_empty() {
    "New conflicts can't be ruled out"
  } else {
    words.tally(@impact.raised, kind: "new ")
  }

  <VerdictBanner verdict={@impact.verdict()} title={@title}>
    "Compared with the register without this deal, from {locale.date(trial.day)} on."
  </VerdictBanner>
  for at, finding in @impact.raised + @impact.doubts key at {
    <FindingCard finding={finding} day={trial.day}/>
  }
  if not @impact.ended.is_empty() { <Ended findings={@impact.ended}/> }
}

view Ended(findings: [Finding]) {
  <section class="card ended">
    <h3>"The deal would end"</h3>
    <ul>
      for at, finding in findings key at {
        <li>"{words.level(finding)}: {words.headline(finding)}"</li>
      }
    </ul>
  </section>
}
