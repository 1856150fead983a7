test "a contract ends on the day before its anniversary" {
  (first, last) = each(
    ("2027-01-01", "2027-12-31"),
    ("2027-09-01", "2028-08-31"),
    ("2027-03-01", "2028-02-29"),
    ("2028-02-28", "2029-02-27"),
    ("2028-02-29", "2029-02-28"),
    ("9998-12-31", "9999-12-30"),
  )
  expect "{last_day(Date.parse(first) else panic("that's a date"))}" == last
}
