// The page's frame: the outline on one side, and the work in hand on the other.
import extra/panes { Pane, Panes }
import widgets/dialog
import widgets/shortcuts
import widgets/tabs
import widgets/toasts
import widgets/tooltips
import ./state/desk { Tab }
import ./state/firm
import ./state/proposed_deal
import ./state/proposed_matter
import ./views/company_forms { NamesForm, NewCompanyForm }
import ./views/company_pane { CompanyPane }
import ./views/conflicts_pane { ConflictsPane }
import ./views/deal_pane { DealPane }
import ./views/decisions { DecisionForm }
import ./views/intake_pane { IntakePane }
import ./views/mark_form { MarkForm }
import ./views/masthead { Masthead }
import ./views/matter_form { MatterForm }
import ./views/matters_pane { MattersPane }
import ./views/merge_form { MergeForm }
import ./views/outline_pane { OutlinePane }
import ./views/pairs_pane { PairsPane }
import ./views/redate_form { RedateForm }
import ./views/register_menu { OpenFileForm, StartOverForm }
import ./views/thresholds_pane { ThresholdsPane }
import ./views/timeline { Timeline }
import ./views/unreadable_notice { UnreadableNotice }

// Each of these looks at whether the saved register can be read before it writes.
claim never uses Storage.set except [
  firm.change,
  firm.replace_with,
  firm.step_back,
  firm.step_forward,
]

const layout = [Pane { label: "Ownership", least: 360 }, Pane { label: "Work", least: 520 }]

// The style sheets change at the same width.
const wide_screen = "(min-width: 900px)"

var is_wide = Window.matches_media(wide_screen)

task follow_width {
  loop {
    await Window.wait_for(["resize"])
    @is_wide = Window.matches_media(wide_screen)
  }
}

// What was in hand may not fit the register that takes an unreadable one's place.
task put_work_away {
  run while firm.is_unreadable

  desk.close_form()
  desk.select(none)
  proposed_deal.discard()
}

type Shortcut = undo | redo

const commands = [
  shortcuts.Command { id: Shortcut.undo, label: "Undo", keys: "mod+z" },
  shortcuts.Command { id: Shortcut.redo, label: "Redo", keys: "mod+shift+z" },
]

var listener = shortcuts.Listener()

fn press(key: KeyEvent) {
  shortcut = @listener.press(key, commands) else return
  match shortcut {
    :undo => firm.step_back()
    :redo => firm.step_forward()
  }
}

view Page() {
  <div class="desk" on.keydown={press(event)}>
    <Masthead/>
    if firm.is_unreadable { <UnreadableNotice/> } else { <Firm/> }
    <OpenForm/>
    <dialog.ConfirmDialog/>
    <toasts.ToastList/>
    <tooltips.Tooltips/>
  </div>
}

view Firm() {
  <Timeline stops_shown={if @is_wide { 7 } else { 3 }}/>
  <main>
    if @is_wide {
      <Panes panes={layout}>
        view pane(index) {
          if index == 0 { <OutlinePane/> } else { <Work/> }
        }
      </Panes>
    } else {
      <OutlinePane/>
      <Work/>
    }
  </main>
}

view Work() {
  live offered = Tab.all.filter(tab => tab != :deal or proposed_deal.draft is not none)

  <div class="work" id="work">
    <tabs.Tabs
      id="tabs"
      aria-label="Work"
      items={@offered}
      selected={desk.tab}
      on.select={desk.open(value)}
    >
      view label(tab) { {tab.label} }
    </tabs.Tabs>
    <tabs.Panel id="tabs" class="sheet-body" key={desk.tab.name}>
      match desk.tab {
        :conflicts => <ConflictsPane/>
        :company => <CompanyPane/>
        :matters => <MattersPane/>
        :intake => <IntakePane/>
        :pairs => <PairsPane/>
        :thresholds => <ThresholdsPane/>
        :deal => <DealPane/>
      }
    </tabs.Panel>
  </div>
}

view OpenForm() {
  form = desk.form else return

  match form {
    :new_company(name, owner) => <NewCompanyForm first_name={name} first_owner={owner}/>
    :matter(id, start) => <MatterForm id={id} start={start}/>
    :checked_matter(start) => <MatterForm
      id={none}
      start={start}
      on.saved={
        proposed_matter.clear()
        desk.open(:matters)
      }
    />
    :decision(pair, facts, read_on) => <DecisionForm pair={pair} facts={facts} read_on={read_on}/>
    :mark(pairs) => <MarkForm pairs={pairs}/>
    :merge(kept, other) => <MergeForm first_kept={kept} first_other={other}/>
    :redate(deal) => <RedateForm deal={deal}/>
    :open_file => <OpenFileForm/>
    :start_over(question, next) => <StartOverForm question={question} next={next}/>
    :names(company) => <NamesForm company={company}/>
  }
}
