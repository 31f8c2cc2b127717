// How far back to look.

pub table Period | label: Str     | length: Duration? {
  week           | "Last 7 days"  | 168h
  month          | "Last 30 days" | 720h
  quarter        | "Last 90 days" | 2160h
  ever           | "All time"     | none
}

pub fn Period.includes(self, at: Moment, now: Moment) -> Bool {
  length = @length else return true
  now - at <= length
}

expect Period.week.includes(Moment.epoch(), Moment.epoch() + 24h * 7)
expect not Period.week.includes(Moment.epoch(), Moment.epoch() + 24h * 7 + 1s)
