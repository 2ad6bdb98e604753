// Days, weekdays, and how people write them.
import time

pub const first_day = -719_528  // 0000-01-01

// A day as a count from 1970-01-01. The dates that a user gives are in the years 0 to 9999, but a
// visit can move beyond them.
pub type Day = Int where it >= first_day

pub table Weekday | short_name: Str {
  monday          | "Mon"
  tuesday         | "Tue"
  wednesday       | "Wed"
  thursday        | "Thu"
  friday          | "Fri"
  saturday        | "Sat"
  sunday          | "Sun"
}

pub type Weekdays = Set<Weekday>

// The calendar repeats exactly after this many days.
const days_in_400_years = 146_097

pub fn weekday_of(day: Int) -> Weekday {
  Weekday.all[(day.floor_mod(7) + 3) % 7]  // Day 0 was a Thursday.
}

// Gives "Mon 2027-01-04". A time.Date ends with the year 9999, so this looks up the same date in
// the 400 years from 1970.
pub fn day_text(day: Day) -> Text {
  date = time.Date.from_day_number(day.floor_mod(days_in_400_years))
  year = date.year + 400 * day.floor_div(days_in_400_years)
  "{weekday_of(day).short_name} {year.zero_pad(4)}-{date.month.zero_pad(2)}-{date.day.zero_pad(2)}"
}

fn parse_weekday(word: Str) -> Weekday? {
  for weekday in Weekday.all {
    if word.equals_no_case_ascii(weekday.short_name) or word.equals_no_case_ascii(weekday.name) {
      return weekday
    }
  }

  none
}

// Reads "any", or weekdays and ranges such as "mon-wed fri". A range may run over the weekend.
pub fn parse_weekdays(text: Str) -> Weekdays? {
  if text.trim().equals_no_case_ascii("any") { return Set.of(Weekday.all) }

  var weekdays = Set<Weekday>()
  for word in text.replace(",", " ").words() {
    (first_name, last_name) = word.cut('-')
    first = Int(try parse_weekday(first_name))
    last = Int(try parse_weekday(last_name else first_name))
    for step in 0..=(last - first).floor_mod(7) { weekdays.add(Weekday.all[(first + step) % 7]) }
  }

  if weekdays.is_empty() { none } else { weekdays }
}

// Each date has the weekday that the standard library gives it, which counts from 1 for Monday.
pub proof fn weekdays_match_the_calendar(date: time.Date) {
  claim date.weekday() == match weekday_of(date.day_number()) {
    :monday => 1
    :tuesday => 2
    :wednesday => 3
    :thursday => 4
    :friday => 5
    :saturday => 6
    :sunday => 7
  }
}

// Weekdays repeat every seven days, which settles them beyond the last time.Date too.
pub proof fn weekdays_repeat(one: Day, other: Day) {
  claim (weekday_of(one) == weekday_of(other)) == ((one - other) % 7 == 0)
}

// A date is printed as the user wrote it, after its weekday.
pub proof fn dates_are_printed_as_given(date: time.Date) {
  spec day = date.day_number()
  claim day_text(day) == "{weekday_of(day).short_name} {date.text()}"

  // day_text finds this date, which is a whole number of 400 years away.
  spec eras = (date.year - 1970).floor_div(400)
  spec twin = time.Date { ..date, year: date.year - 400 * eras }
  calendar_repeats(twin, date, eras)
  prove day.floor_div(days_in_400_years) == eras
  time.epoch_day_round_trip(twin)  // So the lookup gives the twin's month and day.
}

proof fn calendar_repeats(one: time.Date, other: time.Date, eras: Int) {
  require other.year == one.year + 400 * eras, other.month == one.month, other.day == one.day
  claim time.epoch_day(other) == time.epoch_day(one) + days_in_400_years * eras

  prove (other.year + 399) / 400 == (one.year + 399) / 400 + eras
}
