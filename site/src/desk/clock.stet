// The day that the page takes it to be, in the reader's own time zone.
import locale
import time { Date }

pub var today = local_day()

// Moves on to the clock's day. If that's a new one, it returns the day that was left. Only
// `desk.catch_up` calls this, since the pads have to follow at once.
pub fn advance() -> Date? {
  if local_day() == @today { return none }

  last_day = @today
  @today = local_day()
  last_day
}

fn local_day() -> Date { locale.local_date(Clock.now()) else time.date(Clock.now()) }
