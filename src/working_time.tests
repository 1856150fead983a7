fn between(from: Int, until: Int) -> Period {
  Period { starts_at: Moment.epoch() + 1h * from, ends_at: Moment.epoch() + 1h * until }
}

fn leave(from: Int, until: Int) -> Entry { Entry { kind: :leave, period: between(from, until) } }

fn overtime(from: Int, until: Int) -> Entry {
  Entry { kind: :overtime, period: between(from, until) }
}

test "periods that touch or overlap join, in whatever order they come" {
  weekly = [between(13, 17), between(10, 11), between(9, 12)]
  expect WorkingTime(weekly, []).covers(between(9, 12))
  expect not WorkingTime(weekly, []).covers(between(11, 14))
  expect WorkingTime(weekly, [overtime(12, 13)]).covers(between(9, 17))
  expect not WorkingTime([], []).covers(between(9, 10))
}

test "leave outranks overtime, and may touch a visit" {
  entries = each([leave(10, 11), overtime(9, 13)], [overtime(9, 13), leave(10, 11)])
  working = WorkingTime([], entries)
  expect working.covers(between(9, 10)) and working.covers(between(11, 13))
  expect not working.covers(between(10, 11)) and not working.covers(between(9, 13))
}
