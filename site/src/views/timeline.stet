// The day that's being read, and a strip of the days on which something happened.
import icons { Icon }
import locale
import time { Date }
import ../rules/findings { verdict }
import ../rules/screening { findings_on }
import ../state/firm
import ./words

// Each stop screens the whole register, so only a page of them is worked out at a time.
pub view Timeline(stops_shown: Size) {
  live days = Set.of(firm.register.eventful_days() + [firm.today]).keys().sorted()
  live current = @days.find_last_where(day => day <= firm.day)

  // Pages are counted back from the latest day.
  live end = @days.size - (@days.size - 1 - (@current else 0)) / stops_shown * stops_shown
  live start = max(0, @end - stops_shown)

  <section class="timeline" aria-label="Timeline">
    <DayField/>
    <button
      class="ghost icon"
      aria-label="Earlier"
      disabled={@start == 0}
      on.click={firm.read_on(@days[@start - 1])}
    >
      <Icon name={icons.chevron_left}/>
    </button>
    <ol>
      for at, day in @days[@start..@end] key day.day_number() {
        <Stop day={day} is_current={@current == @start + at}/>
      }
    </ol>
    <button
      class="ghost icon"
      aria-label="Later"
      disabled={@end == @days.size}
      on.click={firm.read_on(@days[@end])}
    >
      <Icon name={icons.chevron_right}/>
    </button>
  </section>
}

view DayField() {
  <div class="day-field">
    <label for="as-of">"As of"</label>
    if firm.day != firm.today {
      <button class="link" on.click={firm.read_on(firm.today)}>"Back to today"</button>
    }
    <input id="as-of" type="date" value={firm.day} on.change={firm.read_on(value)}/>
  </div>
}

view Stop(day: Date, is_current: Bool) {
  live found = findings_on(firm.register, firm.directory, day)
  live conflicts = @found.count(it => it.is_conflict())
  live events = words.events(firm.register, day)
  live tip = "{(@events[..min(@events.size, 3)] + [words.tally(@found)]).join(". ")}."

  <li class="stop {verdict(@found).name}" class.future={day > firm.today}>
    <button
      class="plain"
      aria-label={locale.date(day)}
      aria-pressed={is_current}
      data-tip={@tip}
      on.click={firm.read_on(day)}
    >
      <span class="when">
        if day == firm.today { "Today" } else { {locale.date(day)} }
      </span>
      <span class="dot">
        match verdict(@found) {
          :conflict => "{@conflicts}"
          :review => <Icon name={icons.eye}/>
          :clear => <Icon name={icons.check}/>
        }
      </span>
      <span class="what">
        if @events.first() is some(first) { {first} }
        if @events.size > 1 { ", and {@events.size - 1} more" }
      </span>
    </button>
  </li>
}
