import ../rules/directory { Directory }
import ../rules/helpers { briefly, date, sale }
import ../rules/impact { Impact, Trial }
import ../rules/screening { findings_on }

// The sample's dates follow today's, so this tries each day of a leap year and of the next.
test "README.md's example has the same findings on any date" {
  for days in 0..731 {
    today = date("2028-01-01").plus_days(days) else panic("the calendar goes on")
    register = sample_register(today)
    directory = Directory(register)
    expect findings_on(register, directory, today).map(it => it.is_conflict())
      == [true, false, false]

    (buyer, pellam) = ("Northquay Ports Ltd", "Pellam Sprinklers Ltd")
    trial = Trial(register, sale(register, "{today}", "Corvane Industries AG", buyer, 80, pellam))
    impact = Impact(register, directory, trial)
    expect (impact.raised + impact.doubts).map(it => briefly(register, it))
      == ["conflict Alderwick Logistics Ltd/{pellam}"]
    expect impact.ended.map(it => briefly(register, it)) == ["review Lumen Orchard Ltd/{pellam}"]
    expect findings_on(trial.after, directory, today).map(it => it.is_conflict())
      == [true, true, false]
  }
}
