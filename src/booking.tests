fn date(text: Str) -> Date { Date.parse(text) else panic("that's a date") }

fn at(clock: Str) -> Moment {
  time.parse("2027-03-02T{clock}:00Z") else panic("that's a time")
}

fn between(from: Str, until: Str) -> Period { Period { starts_at: at(from), ends_at: at(until) } }

fn at_ten(class: Class) -> Request {
  Request {
    piano_id: Id<Pianos>(1),
    class,
    is_retired: false,
    starts_at: at("10:00"),
    day: date("2027-03-02"),
  }
}

fn contract(id: Int, starts_on: Str, ends_on: Str) -> Contract {
  Contract {
    id: Id<Contracts>(id),
    venue_id: Id<access.Venues>(1),
    starts_on: date(starts_on),
    ends_on: date(ends_on),
    ordinary_tunings: 2,
    ordinary_used: 1,
    concert_tunings: 1,
    concert_used: 0,
  }
}

fn this_year() -> Contract { contract(1, "2027-01-01", "2027-12-31") }

fn open_diary() -> Diary {
  Diary { contracts: [this_year()], quiet: [between("08:00", "18:00")], taken: [] }
}

fn refusal(class: Class, diary: Diary, now: Moment = at("07:00")) -> Refusal? {
  _ = decide(at_ten(class), diary, now) catch reason { return reason }
  none
}

test "a contract pays on its first and last days, in whatever order they're listed" {
  contracts = each(
    [contract(1, "2027-03-03", "2028-03-02"), contract(2, "2026-03-03", "2027-03-02")],
    [contract(1, "2026-03-02", "2027-03-01"), contract(2, "2027-03-02", "2028-03-01")],
  )
  diary = Diary { ..open_diary(), contracts: copy contracts }
  expect decide(at_ten(:ordinary), diary, at("07:00")).contract_id.value == 2
  expect refusal(:ordinary, Diary { ..diary, contracts: [contracts[0]] }) == :no_contract
}

expect refusal(:ordinary, Diary { contracts: [], quiet: [], taken: [] }) == :no_contract
expect refusal(:ordinary, open_diary(), now: at("10:00")) is none
expect refusal(:ordinary, open_diary(), now: at("10:01")) == :in_the_past

test "one class can't borrow the other's tunings" {
  no_ordinary = Diary { ..open_diary(), contracts: [Contract { ..this_year(), ordinary_used: 2 }] }

  expect refusal(:ordinary, no_ordinary) == :allowance_spent
  expect refusal(:concert, no_ordinary) is none

  no_concert = Diary { ..open_diary(), contracts: [Contract { ..this_year(), concert_used: 1 }] }
  expect refusal(:concert, no_concert) == :allowance_spent
  expect refusal(:ordinary, no_concert) is none
}

test "only a concert tuning has to fit inside one quiet window" {
  expect refusal(:concert, Diary { ..open_diary(), quiet: [between("10:00", "12:00")] }) is none
  misses: List<List<Period>> = [
    [],
    [between("10:01", "18:00")],
    [between("08:00", "11:59")],
    [between("08:00", "11:00"), between("11:00", "18:00")],
  ]
  for quiet in misses {
    expect refusal(:concert, Diary { ..open_diary(), quiet }) == :not_quiet
    expect refusal(:ordinary, Diary { ..open_diary(), quiet }) is none
  }
}

test "visits in one room may touch, but not overlap" {
  touching = Diary { ..open_diary(), taken: [between("11:30", "13:00"), between("08:30", "10:00")] }
  expect refusal(:ordinary, touching) is none
  expect refusal(:concert, touching) == :room_taken
}
