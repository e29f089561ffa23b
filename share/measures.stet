// The units that a race is measured in, and how they're written.
import time

// Seconds per mile. A slower boat has a higher one.
pub type Handicap = Int where -999 <= it <= 999, "Enter whole seconds per mile, from -999 to 999."

pub type Miles = Decimal(2)
pub type Distance = Miles where 0.01 <= it <= 9_999, "Enter a distance from 0.01 to 9,999 miles."

// Seconds from the start to the finish, up to 999:59:59.
pub type Elapsed = Int where 0 <= it < 3_600_000

pub type Finish = finished(Elapsed) | did_not_finish | disqualified

pub fn Finish.elapsed(self) -> Elapsed? {
  if self is :finished(seconds) { seconds } else { none }
}

// A finish as a race officer types it, which lets a form treat it as one field.
pub type TypedFinish { pub readonly finish: Finish }

pub fn TypedFinish.new(finish: Finish) -> TypedFinish { TypedFinish { finish } }

pub TypedFinish is Shown {
  fn text(self) -> Text { finish_text(@finish) }
}

pub TypedFinish is FromText {
  misfit = "must be a time such as 1:23:45, or DNF or DSQ"

  fn read(text: Str) -> TypedFinish? { TypedFinish(try read_finish(text)) }
}

pub fn finish_text(finish: Finish) -> Text {
  match finish {
    :finished(seconds) => clock_text(seconds)
    :did_not_finish => "DNF"
    :disqualified => "DSQ"
  }
}

// All three parts are needed, since 1:23 could mean hours or minutes. Dots will do for colons.
fn read_finish(text: Str) -> Finish? {
  typed = text.trim().upper_ascii().replace(".", ":")
  if typed == "DNF" { return some(:did_not_finish) }
  if typed == "DSQ" { return some(:disqualified) }

  [hours, minutes, seconds] = typed.split(':').list() else return none
  if hours.size > 3 { return none }
  total =
    (try hours.parse_digits(10)) * 3600 + (try sixtieths(minutes)) * 60 + (try sixtieths(seconds))
  some(:finished(try Elapsed.of(total)))
}

fn sixtieths(digits: Str) -> Int? {
  number = try digits.parse_digits(10)
  if digits.size == 2 and number < 60 { number } else { none }
}

// Writes 5025 as 1:23:45.
pub fn clock_text(seconds: Int) -> Text {
  "{seconds / 3600}:{(seconds / 60 % 60).zero_pad(2)}:{(seconds % 60).zero_pad(2)}"
}

// For the server, which doesn't know the reader's time zone.
pub fn in_utc(at: Moment) -> Text {
  (date, clock) = (time.date(at), time.time_of_day(at))
  "{date.day} {time.month_names[date.month - 1]} {date.year} at {clock.hour.zero_pad(2)}:{clock.minute.zero_pad(2)} UTC"
}

// Writes a change with its sign, as +3 or −6.
pub fn signed(change: Int) -> Text {
  if change > 0 { "+{change}" } else { figure(change) }
}

// Writes a number with a true minus sign.
pub fn figure(number: Int) -> Text {
  if number < 0 { "−{-number}" } else { "{number}" }
}
