// Checks that the dates and the days in the reporting agree with the weather column and the map.
import time { Date }
import ./inscriptions
import ./printed { between, circles, each_between, labels, prose }
import ./proofreader
import ./reader { Pencil, Sheet }

const weekdays = ["Monday", "Tuesday", "Wednesday", "Thursday", "Friday", "Saturday", "Sunday"]

// Each method names the day that's so many after the masthead's.
pub data Calendar { today: Date }

fn Calendar.date(self, days: Int) -> Date { Date.from_day_number(@today.day_number() + days) }

pub fn Calendar.weekday(self, days: Int) -> Str { weekdays[@date(days).weekday() - 1] }

pub fn Calendar.long(self, days: Int) -> Text {
  "{time.month_names[@date(days).month - 1]} {@date(days).day}"
}

pub fn Calendar.full(self, days: Int) -> Text { "{@weekday(days)}, {@long(days)}" }

pub fn Calendar.short(self, days: Int) -> Text { "{@long(days)[..3]} {@date(days).day}" }

pub fn Calendar.with_year(self, days: Int) -> Text {
  "{@full(days)}, {@date(days).year}".upper_ascii()
}

pub fn dateline(page: Str) -> Text { labels(between(page, ">No. ", "ONE PENNY"))[0].words }

// Reads words such as "SATURDAY, JULY 26, 1913".
pub fn read(page: Str) -> Calendar {
  line = dateline(page)
  [_, name, day, year] = line.split(' ').list()[..] else panic("{line} isn't a date")
  month = time.month_names.find_where(known => known.upper_ascii() == name) else panic("no month")
  today = Date {
    year: year.to_int() else panic("no year"),
    month: month + 1,
    day: day.trim_suffix(",").to_int() else panic("no day"),
  }

  calendar = Calendar { today }
  expect line == calendar.with_year(0) and 1904 <= today.year <= 1937
  calendar
}

pub fn Calendar.check_days_left(self, page: Str) {
  rows = each_between(page, "<g class='wind'>", "</g>").map(row => labels(row))
  left = rows.size
  expect 7 <= left <= 9
  for day, row in rows {
    name = if day == 0 { "Today" } else if day == left - 1 { "Last day" } else { @weekday(day) }
    expect row[0].words == name and row[1].words == @short(day)
  }

  text = prose(page)
  expect text.contains(" {left} DAYS LEFT") and text.contains("— {left} Days to Find a Beach")
  expect text.contains("must find sand by the night of {@full(left - 1)}, or")
}

// `past` is the track, as the pencil retraced it.
pub fn Calendar.check_days_adrift(self, page: Str, sheet: Sheet, past: Pencil) {
  days = past.nights.size
  expect 7 <= days <= 11
  expect reader.past_winds(page).map(wind => wind.date)
    == List.filled_by(days, day => @short(day - days))
  expect prose(page).contains(" on {@long(-days - 1)}, and has now been {days} days adrift.")

  // The launch and each night have a ring, which is two discs, and a date that's next to it or
  // tied to it.
  // The launch's date goes without its word where that wouldn't fit and the ship shows the spot.
  stops = sheet.centers([past.line[0]] + past.nights)
  discs = circles(between(page, "<g id='track'>", "</g>"))
  expect discs.map(disc => disc.at) == stops.flat_map(stop => [stop, stop])
  for night, stop in stops {
    date = @short(night - days - 1)
    words: Text = if night == 0 and page.contains(">Overboard") {
      "Overboard, {date}"
    } else if night == days {
      "PRESS TIME"
    } else {
      date
    }

    expect proofreader.night_of(page, inscriptions.label(page, words)) == stop
  }
}
