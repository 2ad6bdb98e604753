import time

test "a day has the date and the weekday that the standard library gives it" (date: time.Date) {
  name = ["Mon", "Tue", "Wed", "Thu", "Fri", "Sat", "Sun"][date.weekday() - 1]
  expect day_text(date.day_number()) == "{name} {date}"
}

test "days at the ends of the calendar, and beyond it" {
  expect day_text(-719_528) == "Sat 0000-01-01"
  expect day_text(-1) == "Wed 1969-12-31"
  expect day_text(2_932_896) == "Fri 9999-12-31"
  expect day_text(2_932_899) == "Mon 10000-01-03"
}

fn weekday_names(text: Str) -> Text? {
  weekdays = try parse_weekdays(text)
  Weekday.all.filter(day => weekdays.has(day)).map(day => day.short_name).join(" ")
}

test "weekdays are read as names, lists and ranges" {
  expect weekday_names("tue") == "Tue"
  expect weekday_names(" Friday,  MON ") == "Mon Fri"
  expect weekday_names("mon-wed fri tue") == "Mon Tue Wed Fri"
  expect weekday_names("sat-mon") == "Mon Sat Sun"
  expect weekday_names("thu-thu") == "Thu"
  expect weekday_names("Any") == "Mon Tue Wed Thu Fri Sat Sun"
}

test "anything else is refused" {
  text = each("", " , ", "mo", "mon-", "-fri", "mon - fri", "mon-wed-fri", "mon tuse", "any mon")
  expect parse_weekdays(text) is none
}
