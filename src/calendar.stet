// Every day is a date in UTC.
import time { Date }

pub fn today() -> Date { time.date(Clock.now()) }
