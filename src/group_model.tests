// A plain model of a group named g, which keeps every reading. Times are since the test began.
import ./examples { group }
import ./groups { GroupDraft }

// `number` is none for "nan".
pub data Report { date: Duration, number: Int? }
pub data Diary { sensor: Text, delay: Duration, limit: Duration?, reports: List<Report> = [] }

pub type Expected = numbers(List<F64>, oldest: Duration, expiry: Duration?) | blamed(origin: Text)

pub fn group_of(diaries: [Diary]) -> GroupDraft {
  members =
    diaries.map(diary => "\{\"name\": \"{diary.sensor}\", \"delay_ms\": {diary.delay.ms()}}")
  group("g", members.join(", "))
}

// The group's values in a set that's frozen at this time.
pub fn expected_at(diaries: [Diary], now: Duration) -> Expected {
  var instant = now
  for diary in diaries {
    latest = diary.reports.last() else return :blamed(diary.sensor)
    is_stale = now - latest.date >= (diary.limit else forever)
    if latest.number is none or is_stale { return :blamed(diary.sensor) }
    instant = min(instant, latest.date - diary.delay)
  }

  var numbers = List<F64>(), oldest = now, expiries = List<Duration>()
  for diary in diaries {
    // When a reading that was measured at the instant would have been read.
    due = instant + diary.delay
    before = diary.reports.last_where(report => report.date <= due) else return :blamed("g")
    next = diary.reports.first_where(report => report.date >= due) else panic("the latest is")
    after = diary.reports.last_where(report => report.date == next.date) else panic("next is")
    (some(from), some(to)) = (before.number, after.number) else return :blamed("g")
    slope = F64(to - from) / F64(max((after.date - before.date).ms(), 1))
    numbers.push(F64(from) + slope * F64((due - before.date).ms()))
    for used in [before, after] {
      oldest = min(oldest, used.date)
      if diary.limit is some(limit) { expiries.push(used.date + limit) }
    }
  }

  if expiries.any(expiry => expiry <= now) { return :blamed("g") }
  :numbers(numbers, oldest, expiries.min())
}
