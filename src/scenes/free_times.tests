import json { Json }
import keys
import time
import server/scenarios { Reply, TestClient }
import ./helpers {
  add_contract, add_entry, add_tuner, add_tuner_working, assign, book, cancel, dispatcher, march,
  open_hall, promise, refusal, remove_entry, set_clock, weekdays_with_lunch, with_london_server,
  with_settings,
}

with scenarios
with Keys, keys.KeyChecks = helpers.fake_keys()

data Offer is Json { starts_at: Moment, ends_at: Moment }

fn ask(client: TestClient, piano: Int, from: Str, to: Str, more: Str = "") -> Reply {
  client.get("/pianos/{piano}/free-times?from={from}&to={to}{more}")
}

// The starts on every page.
fn offers(client: TestClient, piano: Int, from: Str, to: Str) -> List<Moment> {
  var starts = List<Moment>(), after = ""
  loop {
    page = ask(client, piano, from, to, "&after={after}")
    starts += json.decode_strict<List<Offer>>(page.json_at("items")).map(offer => offer.starts_at)
    if not page.contains(`"next"`) { return starts }
    after = page.text_at("next")
  }
}

// The times on March 1, as in "09:00 09:30".
fn on_monday(client: TestClient, piano: Int) -> Text {
  offers(client, piano, "2027-03-01", "2027-03-01")
    .map(at => copy time.format(at)[11..16])
    .join(" ")
}

const morning = "09:00 09:30 10:00 10:30"
const all_day = "{morning} 13:00 13:30 14:00 14:30 15:00 15:30"

test "a time is offered while the free tuners outnumber the requests that would clash" {
  with_london_server(() => {
    (oak, elm) = (open_hall(), open_hall("Elm"))
    (tom, una) = (
      add_tuner_working("tom", weekdays_with_lunch).id,
      add_tuner_working("una", weekdays_with_lunch).id,
    )
    leave = add_entry(una, "leave", march(1, "00:00"), march(2, "00:00")).int_at("id")
    expect on_monday(oak.manager, oak.upright) == all_day

    elms = elm.booked(elm.upright, march(1, "13:00"))
    expect on_monday(oak.manager, oak.upright) == "{morning} 15:00 15:30"
    _ = assign(elms, tom)
    expect on_monday(oak.manager, oak.upright) == "{morning} 15:00 15:30"
    expect on_monday(dispatcher(), oak.upright) == "{morning} 15:00 15:30"

    _ = remove_entry(leave)
    expect on_monday(oak.manager, oak.upright) == all_day
    expect on_monday(elm.manager, elm.upright) == "{morning} 14:30 15:00 15:30"
    expect book(oak.manager, oak.upright, march(1, "03:00")).status() == 201
  })
}

test "a request in another room needs no travel, and a canceled one needs no tuner" {
  with_london_server(() => {
    oak = open_hall()
    expect on_monday(oak.manager, oak.upright) == ""
    _ = add_tuner_working("tom", weekdays_with_lunch)
    id = oak.visit_at("13:00")
    expect on_monday(oak.manager, oak.upright) == "{morning} 14:30 15:00 15:30"
    _ = cancel(oak.manager, id)
    expect on_monday(oak.manager, oak.upright) == all_day

    set_clock(march(1, "14:00"))
    expect on_monday(oak.manager, oak.upright) == "14:30 15:00 15:30"
  })
}

test "visits on the days before and after are counted" {
  is_assigned = each(false, true)
  with_london_server(() => {
    (oak, elm, tom) = (open_hall(), open_hall("Elm"), add_tuner("tom").id)
    for id in [elm.visit_at("22:15", 1), elm.visit_at("01:15", 3)] {
      if is_assigned { _ = assign(id, tom) }
    }

    starts = offers(oak.manager, oak.upright, "2027-03-02", "2027-03-02")
    expect starts.size == 46 and starts.first() == time.parse(march(2, "00:30"))
  })
}

test "a concert piano is offered only inside a quiet window, while its allowance lasts" {
  with_london_server(() => {
    oak = open_hall(concert: 1)
    for name in ["tom", "una"] { _ = add_tuner_working(name, weekdays_with_lunch) }
    _ = oak.manager.delete("/quiet-windows/{oak.window}")
    window = promise(oak.manager, oak.stage, march(1, "09:15"), march(1, "12:00")).int_at("id")
    expect on_monday(oak.manager, oak.grand) == "09:30 10:00"
    expect ask(oak.manager, oak.grand, "2027-03-01", "2027-03-01").text_at("items.0.ends_at")
      == "2027-03-01T11:30:00.000Z"

    _ = promise(oak.manager, oak.stage, march(2, "09:00"), march(2, "12:00"))
    spent = oak.booked(oak.grand, march(2, "09:00"))
    expect on_monday(oak.manager, oak.grand) == ""
    _ = cancel(oak.manager, spent)
    expect book(oak.manager, oak.grand, march(1, "09:30")).status() == 201
    expect refusal(oak.manager.delete("/quiet-windows/{window}")) == "window_needed"
  })
}

test "times are offered only under a contract" {
  with_london_server(() => {
    oak = open_hall()
    for name in ["tom", "una"] { _ = add_tuner_working(name, weekdays_with_lunch) }
    starts = offers(oak.manager, oak.upright, "2027-12-31", "2028-01-03")
    expect starts.size == 10 and starts.all(at => "{time.date(at)}" == "2027-12-31")
    _ = add_contract(oak.venue, "2028-01-01", 1, 0)
    expect offers(oak.manager, oak.upright, "2027-12-31", "2028-01-03").size == 20
  })
}

test "a piano's manager or the dispatcher may ask about 1 to 31 dates" {
  with_london_server(() => {
    (oak, elm, tom) = (open_hall(), open_hall("Elm"), add_tuner_working("tom", weekdays_with_lunch))
    _ = oak.assigned(oak.upright, "2027-04-01T09:00:00Z", tom.id)
    expect ask(elm.manager, oak.upright, "2027-03-01", "2027-03-01").status() == 404
    expect ask(tom.client, oak.upright, "2027-03-01", "2027-03-01").status() == 403
    expect ask(dispatcher(), 99, "2027-03-01", "2027-03-01").status() == 404

    expect oak.manager.get("/pianos/{oak.upright}/free-times?to=2027-03-01").status() == 400

    // March has 23 weekdays.
    starts = offers(oak.manager, oak.upright, "2027-03-01", "2027-03-31")
    expect starts.size == 230 and starts.is_sorted() and Set.of(starts).size == 230
    for to in ["2027-04-01", "2027-02-28", "2027-03-32", ""] {
      expect ask(oak.manager, oak.upright, "2027-03-01", to).status() == 400
    }

    expect ask(oak.manager, oak.upright, "2027-03-01", "2027-03-01", "&limit=3")
        .int_at("items.size")
      == 3
    expect ask(oak.manager, oak.upright, "2027-03-01", "2027-03-01", "&after=x").status() == 400
  })
}

test "offers are on the local half hours of the local date, and each can be booked" {
  (zone, date, count, first) = each(
    ("Europe/London", "2027-03-28", 46, "2027-03-28T00:00:00Z"),
    ("Europe/London", "2027-10-31", 50, "2027-10-30T23:00:00Z"),
    ("Australia/Lord_Howe", "2027-04-04", 49, "2027-04-03T13:00:00Z"),
    ("Asia/Kathmandu", "2027-01-01", 0, ""),
    ("Asia/Kathmandu", "2027-12-31", 48, "2027-12-30T18:15:00Z"),
    ("Etc/GMT+12", "0000-01-01", 0, ""),
    ("Etc/GMT+12", "0000-12-31", 0, ""),
    ("Pacific/Kiritimati", "9999-01-01", 28, "9998-12-31T10:00:00Z"),
    ("Pacific/Kiritimati", "9999-12-31", 0, ""),
  )
  with_settings(["TIME_ZONE={zone}", "TRAVEL_MINUTES=30"], () => {
    oak = open_hall()
    _ = add_tuner("tom")
    _ = add_contract(oak.venue, "9998-12-31", 1, 0)
    starts = offers(oak.manager, oak.upright, date, date)
    expect starts.size == count and starts.first() == time.parse(first)
    for at in starts {
      visit = book(oak.manager, oak.upright, time.format(at))
      expect visit.status() == 201 and visit.text_at("day") == date
      _ = cancel(oak.manager, visit.int_at("id"))
    }
  })
}
