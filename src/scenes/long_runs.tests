// Compares the server with the model over long random runs, since short lists of steps seldom take
// one visit through all its stages, or spend an allowance. Each kind of run has a second test,
// which shows that it meets the outcomes that it's for.
import keys
import random { Rng }
import server/scenarios
import ./comparison { play }
import ./driver { Hour, Step, with_model_server }
import ./helpers
import ./rota { Contract, Person, Piano, Room }

with scenarios
with Keys, keys.KeyChecks = helpers.fake_keys()

type Seed = Int where 1 <= it <= 12

fn one_of<T: Copy>(edit rng: Rng, choices: [T]) -> T { choices[rng.below(choices.size)] }

// ## A busy night

fn random_step(edit rng: Rng, now: Hour) -> Step {
  (pick, hour) = (rng.below(6), min(now + rng.below(4), 27))
  who: Person? = if rng.below(3) == 0 { one_of(edit rng, Person.all) } else { none }
  match rng.below(20) {
    0..=4 => :book(one_of(edit rng, Piano.all), hour)
    5..=8 => :assign(pick, one_of(edit rng, [Person.tom, :una]))
    9..=12 => :check_in(pick, who)
    13..=15 => :record(pick, who)
    16 | 17 => :cancel(pick, who)
    18 => :promise(one_of(edit rng, Room.all), hour, 1 + rng.below(4))
    else => :withdraw(pick, who)
  }
}

fn busy_night(seed: Int) -> List<Step> {
  var rng = random.new(u64(seed)), steps = List<Step>()
  for now in 20..=27 {
    steps.push(:wait(1))
    for _ in 0..20 { steps.push(random_step(edit rng, now)) }
  }

  steps
}

test "the server agrees with the model through a busy night" (seed: Seed) {
  set_time_limit(5m)
  with_model_server(() => { _ = play(busy_night(seed)) })
}

test "a busy night meets every refusal, so the comparison isn't an idle one" {
  set_time_limit(5m)
  with_model_server(() => {
    world = play(busy_night(0))
    expect world.outcomes.keys().sorted() == [
      "200", "201", "204", "403", "404", "allowance_spent", "already_attended", "already_canceled",
      "already_completed", "in_the_past", "no_contract", "not_attended",
      "not_quiet", "not_started", "room_taken", "tuner_busy", "window_needed",
    ]
  })
}

// ## A changing rota

// Visits are booked further ahead than on a busy night, so that there's time to release them.
fn random_rota_step(edit rng: Rng, now: Hour) -> Step {
  (pick, hour, tuner) = (rng.below(6), 20 + rng.below(8), one_of(edit rng, [Person.tom, :una]))
  match rng.below(20) {
    0..=2 => :book(one_of(edit rng, Piano.all), max(hour, now))
    3..=8 => :assign(pick, tuner)
    9 => :set_hours(tuner, 20 + rng.below(3), rng.below(9))
    10 | 11 => :add_entry(tuner, rng.below(3) == 0, hour, 1 + rng.below(4))
    12 | 13 => :remove_entry(pick)
    14 | 15 => :ask_free_tuners(pick)
    16..=18 => :ask_free_times(one_of(edit rng, Piano.all))
    else => random_step(edit rng, now)
  }
}

fn changing_rota(seed: Int) -> List<Step> {
  var rng = random.new(u64(seed)), steps = List<Step>()

  // By chance alone, visits at the two venues are seldom just too close for one tuner.
  steps += [:book(:spinet, 21), :book(:school_upright, 23), :book(:upright, 25)]
  for now in 20..=23 {
    for _ in 0..35 { steps.push(random_rota_step(edit rng, now)) }
    steps.push(:wait(1))
  }

  steps
}

test "the server agrees with the model while the rota keeps changing" (seed: Seed) {
  set_time_limit(5m)
  with_model_server(() => { _ = play(changing_rota(seed)) })
}

test "a changing rota meets each of its outcomes" {
  set_time_limit(5m)
  with_model_server(() => {
    world = play(changing_rota(0))
    for outcome in ["off_duty", "tuner_busy", "no_travel_time", "released", "some times withheld"] {
      expect world.outcomes.has(outcome)
    }
  })
}

// ## Visits that keep moving

fn restless_night(seed: Int) -> List<Step> {
  var rng = random.new(u64(seed)), steps = List<Step>()

  // These spend Oak's new ordinary tunings, and leave one of the old year's to be moved.
  steps += [:book(:upright, 27), :book(:spinet, 27), :book(:spinet, 21), :move(0, none, 24)]

  // By chance alone, a visit is seldom moved onto another of its tuner's, out of its window, or
  // past the end of Elm's contract.
  steps += [:assign(0, :tom), :assign(2, :tom), :move(2, :dispatcher, 22)]
  steps += [:book(:grand, 24), :move(0, none, 25), :book(:school_grand, 23), :move(0, none, 24)]
  for now in 20..=24 {
    for _ in 0..22 {
      (pick, hour, tuner) =
        (rng.below(6), now + rng.below(28 - now), one_of(edit rng, [Person.tom, :una]))
      match rng.below(10) {
        0..=2 => steps += [:assign(pick, tuner), :move(pick, :dispatcher, hour)]
        3 => steps.push(:move(pick, none, hour))
        4 => steps.push(:move(pick, one_of(edit rng, Person.all), 20 + rng.below(8)))
        5..=7 => steps.push(random_rota_step(edit rng, now))
        else => steps.push(random_step(edit rng, now))
      }
    }

    steps.push(:wait(1))
  }

  steps
}

test "the server agrees with the model while visits keep moving" (seed: Seed) {
  set_time_limit(5m)
  with_model_server(() => { _ = play(restless_night(seed)) })
}

test "moving visits meets each of its outcomes" {
  set_time_limit(5m)
  with_model_server(() => {
    world = play(restless_night(0))
    for outcome in ["tuner kept", "tuner lost", "moved to another contract"] {
      expect world.outcomes.has(outcome)
    }

    for reason in [
      "access", "in_the_past", "no_contract", "allowance_spent", "not_quiet", "room_taken",
    ] {
      expect world.outcomes.has("move refused: {reason}")
    }
  })
}

// ## Mistakes that are put right

fn night_of_mistakes(seed: Int) -> List<Step> {
  var rng = random.new(u64(seed)), steps = List<Step>()
  steps += [:book(:spinet, 20), :void(0, :dispatcher), :retire(:spinet)]
  for now in 20..=26 {
    // By chance alone, too few visits are completed for a void to find one.
    steps += [:book(one_of(edit rng, Piano.all), now), :wait(1)]
    steps += [
      :assign(0, one_of(edit rng, [Person.tom, :una])),
      :check_in(0, none),
      :record(0, none),
    ]
    for _ in 0..14 {
      piano = one_of(edit rng, Piano.all)
      match rng.below(12) {
        0 | 1 => steps.push(:correct(one_of(edit rng, Contract.all), rng.below(5), rng.below(3)))
        2 => steps += [:void(0, one_of(edit rng, Person.all)), :void(rng.below(3), :dispatcher)]
        3 => steps += [:retire(piano), :ask_free_times(piano)]
        4 => steps.push(:bring_back(piano))
        else => steps.push(random_step(edit rng, now))
      }
    }
  }

  steps
}

test "the server agrees with the model while mistakes are put right" (seed: Seed) {
  set_time_limit(5m)
  with_model_server(() => { _ = play(night_of_mistakes(seed)) })
}

test "putting mistakes right meets each of its outcomes" {
  set_time_limit(5m)
  with_model_server(() => {
    world = play(night_of_mistakes(0))
    for outcome in [
      "corrected", "already_used", "voided", "not_completed", "has_visits", "piano_retired",
    ] {
      expect world.outcomes.has(outcome)
    }
  })
}
