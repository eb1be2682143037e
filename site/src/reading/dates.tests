import time { Date }
import ./days { Calendar }
import ./helpers { calendar, timeframe }
import ./words { split }

fn shown(day: Day?) -> Text { day.map(it => "{Date.from_day_number(it)}") else "none" }

fn use_by(line: Str) -> Text { shown(take_dates(split(line), timeframe).0.settled().use_by) }

test "a use-by date can be written in many ways" {
  for phrase in [
    "use by Thu", "(Thursday)", "exp. 1/14", "1/14", "best before: 14 Jan", "good till Jan 14th",
    "expires in 4 days", "by 2027-01-14", "bb 14.1.27", "by Jan 14, 2027", "until next thurs",
    "goes bad Thu", "go off on Jan 14", "goes bad by Thursday", "goes off in four days",
    "good for 4 days", "good for 4 more days", "good for about another 4 days",
  ] {
    expect use_by("milk {phrase}") == "2027-01-14"
  }

  expect use_by("milk, good for a week") == "2027-01-17"
  expect use_by("milk, good for another day") == "2027-01-11"
  expect use_by("milk by Sunday") == "2027-01-10"
  expect use_by("milk, use today") == "2027-01-10"
  expect use_by("milk by Tue Jan 19") == "2027-01-19"
  expect use_by("beans best by 03/2028") == "2028-03-01"
}

test "a date that has passed stays in the past" {
  expect use_by("milk by Dec 28") == "2026-12-28"
  expect use_by("milk, expired") == "2027-01-09"
  expect use_by("milk expired Thu") == "2027-01-07"
  expect use_by("milk by last Thu") == "2027-01-07"
  expect shown(take_dates(split("ham bought Tue"), timeframe).0.dates.bought) == "2027-01-05"
}

test "a day that's still to come isn't when a food was got" {
  expect use_by("milk, {each("bought at Aldi", "packed", "open")} 1/14") == "2027-01-14"
}

test "of two use-by dates, the earlier counts" {
  expect use_by("milk, sell by Tue, use by Fri") == "2027-01-12"
}

test "1/2 after a marker follows the reader's own order" {
  british = Calendar { ..calendar, is_month_first: false }
  expect use_by("milk by 1/2") == "2027-01-02"
  expect shown(take_dates(split("milk by 1/2"), Timeframe { calendar: british }).0.dates.use_by)
    == "2027-02-01"
}

test "amounts and names aren't dates" {
  for line in [
    "milk 1/2", "sun dried tomatoes", "beef 80/20", "eggs 1.5", "2 marinara", "rice: 2 cups",
    "cheddar, aged 12 months", "rice, enough for a week",
  ] {
    expect take_dates(split(line), timeframe) == (DateNotes {}, split(line))
  }
}

test "a date that can't be read is reported" {
  for line in [
    "milk, use by soonish",
    "milk exp 2/30",
    "milk by",
    "milk goes bad soon",
    "milk, good for 2",
  ] {
    expect take_dates(split(line), timeframe).0.has_unread_use_by
  }
}
