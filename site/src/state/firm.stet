// The firm's register, which is saved in this browser, and the day on which it's being read.
import locale
import storage
import time { Date }
import ../rules/directory { Directory }
import ../rules/screening { screen }
import ../rules/snapshot { Snapshot }
import ./sample { sample_register }

pub var today = local_today()

live store = storage.slot("register", sample_register(@today), area: :unsent)

pub live day = @today
pub live register = @store.value
pub live directory = Directory(@register)
pub live now = Snapshot(@register, @directory, @day)
pub live findings = screen(@now)

fn local_today() -> Date { locale.local_date(Clock.now()) else time.date(Clock.now()) }
