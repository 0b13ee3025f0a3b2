import ./samples { contract_json, february, minute, minutes, february_end }

test "a month that's under way ends at the last whole minute" {
  terms = Contract.parse(contract_json)
  expect Period.of(february, terms, minute(0) + 59s) is none
  expect Period.of(february, terms, minute(90) + 59s)
    == Period { month: minutes(0, february_end), elapsed: minutes(0, 90), watched: minutes(-5, 90) }
}

test "a month has all of its days, and the next begins where it ends" {
  (year, number, days) =
    each((2027, 1, 31), (2027, 4, 30), (2027, 12, 31), (2028, 2, 29), (2100, 2, 28))
  terms = Contract.parse(contract_json)
  period = Period.of(time.YearMonth { year, month: number }, terms, minute(99_999_999))
    else panic("it's over")
  expect period.month.start == time.parse("{year}-{number.zero_pad(2)}-01T00:00:00Z")
  expect period.month.length() == 24h * days and period.elapsed == period.month
}
