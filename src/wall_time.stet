// Times as the clock at the ground shows them. A weekend is played in one time zone.
import time

const minutes_per_day = 24 * 60
const weekday_names = ["Mon", "Tue", "Wed", "Thu", "Fri", "Sat", "Sun"]

// The years 0 to 9999, which are all that four digits can name.
type MinutesSince1970 = Int where -719_528 * minutes_per_day <= it < 2_932_897 * minutes_per_day

// It's written as "2027-01-09 14:30".
pub data WallTime { minute: MinutesSince1970 }

pub WallTime is Shown {
  fn text(self) -> Text { "{@date()} {@time_of_day()}" }
}

pub WallTime is FromText {
  misfit = "must be a date and a time, such as 2027-01-09 14:30"

  fn read(text: Str) -> WallTime? {
    (date_text, some(time_text)) = text.cut(' ') else return none
    if time_text.size != "HH:MM".size { return none }
    date = try time.Date.parse(date_text)
    clock = try time.TimeOfDay.parse(time_text)
    WallTime { minute: date.day_number() * minutes_per_day + clock.hour * 60 + clock.minute }
  }
}

fn WallTime.date(self) -> time.Date {
  time.Date.from_day_number(@minute.floor_div(minutes_per_day))
}

// Returns none if that time can't be written.
pub fn WallTime.plus_minutes(self, minutes: Int) -> WallTime? {
  WallTime { minute: try MinutesSince1970.of(@minute + minutes) }
}

pub fn WallTime.is_same_day(self, other: WallTime) -> Bool { @date() == other.date() }

pub fn WallTime.weekday(self) -> Text { weekday_names[@date().weekday() - 1] }

pub fn WallTime.time_of_day(self) -> Text {
  minutes = @minute.floor_mod(minutes_per_day)
  "{(minutes / 60).zero_pad(2)}:{(minutes % 60).zero_pad(2)}"
}

expect WallTime.read("1970-01-02 01:05") == WallTime { minute: 1505 }
expect WallTime.read("2027-01-09 14:30")?.weekday() == "Sat"
expect WallTime.read("2027-02-30 14:30") is none
expect WallTime.read("2027-01-09 14:30:59") is none
expect WallTime.read("2027-01-09") is none

test "a time reads back from its text" (at: WallTime) { expect WallTime.read("{at}") == at }
