// The date in the yard.
import locale
import time { Date }

pub var today = local_date()

// The page may be left open in the yard's office for days.
task follow_the_date {
  loop {
    await sleep(1m)
    @today = local_date()
  }
}

fn local_date() -> Date {
  locale.local_date(Clock.now()) else panic("the clock has no date")
}
