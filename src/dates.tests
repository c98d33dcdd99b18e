expect SlipDate.parse("1984") == :year(1984)
expect SlipDate.parse("1911-09") == :month(YearMonth { year: 1911, month: 9 })
expect SlipDate.parse("1984-03-15") == :day(Date { year: 1984, month: 3, day: 15 })

test "a date is shown as it was written" {
  written = each("0000", "0984", "9999", "0084-01", "1984-12", "0001-01-01", "2024-02-29")
  expect SlipDate.parse(written)?.text() == written
}

test "anything else isn't a date" {
  years = ["", "84", "198", "19845", "+984", "-984", " 984", "1984 ", "1e03", "1_84", "١٩"]
  months = ["1984-", "1984-9", "1984-00", "1984-13", "1984-+9", "1984- 9", "1984/09", "+984-09"]
  days = ["1984-09-", "1984-09-1", "1984-09-00", "1984-00-01", "1984-02-30", "Sept 1984"]
  expect SlipDate.parse(each(years[..] + months + days)) is none
}

test "any date reads back from its text" (date: SlipDate) {
  expect SlipDate.parse("{date}") == date
}

test "a year or a month begins on its first day" {
  (written, first) =
    each(("1984", "1984-01-01"), ("1984-09", "1984-09-01"), ("1984-09-20", "1984-09-20"))
  expect SlipDate.parse(written)?.first_day() == Date.parse(first)
}
