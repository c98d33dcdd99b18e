// A determination's date, which says just as much as the paper slip on the sheet does.
import time { Date, Year, YearMonth }

pub type SlipDate = year(Year) | month(YearMonth) | day(Date)

// The ways of writing one, as the user is told them.
pub const formats = "YYYY, YYYY-MM or YYYY-MM-DD"

pub fn SlipDate.parse(written: Str) -> SlipDate? {
  match written.size {
    4 => :year(try Year.of(try written.parse_digits(10)))
    7 => :month(try YearMonth.parse(written))
    else => :day(try Date.parse(written))
  }
}

pub SlipDate is Shown {
  fn text(self) -> Text {
    match self {
      :year(year) => year.zero_pad(4)
      :month(month) => "{month}"
      :day(day) => "{day}"
    }
  }
}

// The file has a date as its text.
pub SlipDate is FromText {
  misfit = "must be a real date, written as {formats}"

  fn read(text: Str) -> SlipDate? { SlipDate.parse(text) }
}

// Nothing is added or dropped between reading a date and writing it, or the other way round.
pub proof fn is_shown_as_written(written: Str) {
  claim if SlipDate.parse(written) is some(date) { date.text() == written }
}

pub proof fn reads_back(date: SlipDate) { claim SlipDate.parse(date.text()) == date }

// Whether a slip with this date could have been written on that day.
pub spec fn SlipDate.includes(self, day: Date) -> Bool {
  match self {
    :year(year) => day.year == year
    :month(month) => day.year == month.year and day.month == month.month
    :day(exact) => day == exact
  }
}

// This is only for comparing dates. Nobody wrote it, so it mustn't be shown or saved.
pub fn SlipDate.first_day(self) -> Date {
  claim @includes(result)
  claim every day: Date {
    if @includes(day) { result <= day }
  }

  match self {
    :year(year) => Date { year, month: 1, day: 1 }
    :month(month) => month.first_day()
    :day(day) => day
  }
}
