import random
import ./drawn_firm { date_of, draw_firm, register_for }
import ./plain_firm { last_day }
import ./screening { findings_on }

test "a day's conflicts are just those of a full screening, with the same paths" (seed: u64) {
  var rng = random.new(seed)
  register = register_for(draw_firm(edit rng))
  directory = Directory(register)
  for day in 0..=last_day {
    now = Recorded(register, directory, date_of(day))
    expect now.conflicts().map(it => now.finding(it))
      == findings_on(register, directory, date_of(day)).filter(it => it.is_conflict())
  }
}
