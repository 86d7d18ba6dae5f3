fn date(text: Str) -> Date { Date.parse(text) else panic("a test has a bad date") }

fn period(first: Str, last: Str) -> Period {
  Period { first_day: date(first), last_day: date(last) }
}

test "a reviewer is authorized on both ends of each period, and not between periods" {
  periods = [period("2028-01-01", "9999-12-31"), period("2027-02-28", "2027-03-01")]
  roster: Roster = Map.of_pairs([(7, copy periods[..]), (8, [])])
  for day in ["2027-02-28", "2027-03-01", "2028-01-01", "9999-12-31"] {
    expect authorizes(roster, 7, date(day))
    expect not authorizes(roster, 8, date(day)) and not authorizes(roster, 9, date(day))
  }

  for day in ["2027-02-27", "2027-03-02", "2027-12-31"] {
    expect not authorizes(roster, 7, date(day))
  }
}
