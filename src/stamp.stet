// When a booking or a release happened, as the jail's record gives it.
import time { Date }

pub const minutes_per_day = 24 * 60

// Minutes since midnight, by the clock on the wall.
pub type Minute = Int where 0 <= it < minutes_per_day

pub data Stamp { date: Date, minute: Minute? = none }

pub Stamp is Shown, FromText {
  misfit = "must be a date such as 2026-03-01, or a date and time such as 2026-03-01 14:30"

  fn text(self) -> Text {
    minute = @minute else return "{@date}"
    "{@date} {(minute / 60).zero_pad(2)}:{(minute % 60).zero_pad(2)}"
  }

  fn read(text: Str) -> Stamp? {
    (day, rest) = text.cut(if text.has('T') { 'T' } else { ' ' })
    date = try Date.parse(day)
    clock = rest else return Stamp { date }
    if clock.size != "HH:MM".size { return none }
    time_of_day = try time.TimeOfDay.parse(clock)
    Stamp { date, minute: time_of_day.hour * 60 + time_of_day.minute }
  }
}

// On the same date, this is true only if both stamps have a time.
pub fn Stamp.is_before(self, other: Stamp) -> Bool {
  if @date != other.date { return @date < other.date }
  @minute is some(mine) and other.minute is some(theirs) and mine < theirs
}
