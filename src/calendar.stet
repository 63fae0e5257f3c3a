// The office's reporting year and business days.
import time

// A day, counted from Thursday, January 1, 1970.
pub type Day = time.DayNumber

pub const end_of_time: Day = time.Date { year: 9999, month: 12, day: 31 }.day_number()

// The days from `first` through `last`, including both.
pub data Period { first: Day, last: Day } where first <= last

pub spec fn Period.covers(self, day: Int) -> Bool { @first <= day <= @last }

pub fn year_of(day: Day) -> time.Year {
  claim every date: time.Date {
    if date.day_number() == day { result == date.year }
  }

  time.Date.from_day_number(day).year
}

// Dates begin with the year 0, and a fiscal year starts in the year before its own.
pub type ReportYear = Int where 1 <= it <= 9999

// A month after the last one belongs to the next year's report.
spec fn report_year_of(date: time.Date, last_month: time.Month) -> Int {
  if date.month <= last_month { date.year } else { date.year + 1 }
}

// Returns the twelve months that end with `last_month` of `year`.
pub fn year_ending(year: ReportYear, last_month: time.Month) -> Period {
  // So no date falls between two years' reports, or in both.
  claim every date: time.Date {
    result.covers(date.day_number()) == (report_year_of(date, last_month) == year)
  }

  first = if last_month == 12 {
    time.Date { year, month: 1, day: 1 }
  } else {
    time.Date { year: year - 1, month: last_month + 1, day: 1 }
  }

  last = time.YearMonth { year, month: last_month }.last_day()
  Period { first: first.day_number(), last: last.day_number() }
}

pub proof fn years_follow_on(year: ReportYear, last_month: time.Month) {
  require year < 9999
  claim year_ending(year + 1, last_month).first == year_ending(year, last_month).last + 1
}

// Day 2 was a Saturday, and day 3 a Sunday.
pub spec fn is_weekend(day: Int) -> Bool { day.floor_mod(7) == 2 or day.floor_mod(7) == 3 }

pub proof fn weekends_are_saturdays_and_sundays(date: time.Date) {
  claim is_weekend(date.day_number()) == (date.weekday() == 6 or date.weekday() == 7)
}

// A holiday that falls on a weekend, or is listed again, isn't kept, so that subtracting the
// holidays from the weekdays takes no day away twice. With `defers_receipt`, a request that arrives
// on a day off is received on the next business day.
pub type Calendar { holidays: List<Day>, pub readonly defers_receipt: Bool }
  claim @holidays.strictly_sorted((a, b) => a < b)
  claim every holiday in @holidays { not is_weekend(holiday) }

pub spec fn Calendar.is_business_day(self, day: Int) -> Bool {
  not is_weekend(day) and every holiday in @holidays { holiday != day }
}

// The day of receipt of a request that arrived on `day`. No count goes past the last date there is,
// so this doesn't look for a business day after that.
pub spec fn Calendar.receipt_of(self, day: Int) -> Int {
  decreases end_of_time - day
  claim result >= day and every skipped in day..result { not @is_business_day(skipped) }
  claim if @defers_receipt {
    @is_business_day(result) or result >= end_of_time
  } else {
    result == day
  }

  if not @defers_receipt or @is_business_day(day) or day >= end_of_time { return day }
  @receipt_of(day + 1)
}

pub fn Calendar.new(listed: [Day], defers_receipt: Bool = false) -> Calendar {
  claim result.defers_receipt == defers_receipt
  claim every day: Day {
    result.is_business_day(day) == (not is_weekend(day) and not listed.has(day))
  }

  var holidays = listed.filter(day => days_since_monday(day) < 5).sorted()
  holidays.dedup()
  Calendar { holidays, defers_receipt }
}

// Returns the day of receipt, or `end` if that comes first. Holidays may run on for years, so this
// searches.
pub fn Calendar.receipt_by(self, arrived: Day, end: Day) -> Day {
  require arrived <= end
  claim result == min(@receipt_of(arrived), end)

  if not @defers_receipt or arrived == end or not @is_day_off(arrived) { return arrived }
  var off_through: Day = arrived, receipt: Day = end
  while receipt - off_through > 1 {
    // The answer comes after `off_through`, and no later than `receipt`.
    invariant off_through < @receipt_of(arrived)
    invariant min(@receipt_of(arrived), end) <= receipt

    middle: Day = off_through + (receipt - off_through) / 2
    prove if @receipt_of(arrived) <= middle {
      range_list(arrived + 1, middle + 1)[@receipt_of(arrived) - arrived - 1]
        == @receipt_of(arrived)
    }

    if @business_days(arrived, middle) > 0 { receipt = middle } else { off_through = middle }
  }

  receipt
}

fn Calendar.is_day_off(self, day: Day) -> Bool {
  claim result == not @is_business_day(day)

  days_since_monday(day) >= 5
    or @holidays.get(@holidays.partition_point(holiday => holiday < day)) == day
}

// Counts the business days that come after `start`, up to and including `end`.
pub fn Calendar.business_days(self, start: Day, end: Day) -> Int {
  require start <= end
  claim result == range_list(start + 1, end + 1).count(day => @is_business_day(day))

  proof totals_count_business_days(self, start, end)
  weekday_total(end) - weekday_total(start) - (@holiday_total(end) - @holiday_total(start))
}

fn days_since_monday(day: Day) -> Int { (day + 3).floor_mod(7) }

// A running total of the weekdays through `day`. Only the difference of two totals has a meaning.
fn weekday_total(day: Day) -> Int { (day + 3).floor_div(7) * 5 + min(days_since_monday(day), 4) }

fn Calendar.holiday_total(self, day: Day) -> Int {
  claim result == @holidays.count(holiday => holiday <= day)

  @holidays.partition_point(holiday => holiday <= day)
}

proof fn totals_count_business_days(calendar: Calendar, start: Day, end: Day) {
  require start <= end
  decreases end - start
  claim range_list(start + 1, end + 1).count(day => calendar.is_business_day(day))
    == weekday_total(end)
      - weekday_total(start)
      - calendar.holidays.count(holiday => holiday <= end)
      + calendar.holidays.count(holiday => holiday <= start)

  if start < end { totals_count_business_days(calendar, start, end - 1) }
}
