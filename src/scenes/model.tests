// Compares the server with the plain model in rota.tests, over short lists of steps. driver.tests
// takes each step, comparison.tests compares what it leaves, and long_runs.tests has the longer
// runs.
import keys
import server/scenarios
import ./comparison { play }
import ./driver { Step, with_model_server }
import ./helpers

with scenarios
with Keys, keys.KeyChecks = helpers.fake_keys()

type Steps = List<Step> where it.size <= 24

// The early steps come before any visit has started, so that there's something to work on.
test "the server agrees with a plain list of visits" (early: Steps, later: Steps) {
  set_time_limit(5m)
  steps = early.filter(step => step is not :wait(_)) + [Step.wait(4)] + later
  with_model_server(() => { _ = play(steps) })
}

test "the server agrees with the model on either side of the travel time" {
  with_model_server(() => {
    world = play([
      :book(:grand, 22),
      :assign(0, :tom),
      :book(:school_upright, 20),
      :assign(0, :tom),
      :book(:spinet, 20),
      :assign(0, :tom),
      :cancel(0, none),
      :cancel(2, none),
      :assign(1, :tom),
      :book(:upright, 22),
      :assign(0, :tom),
      :book(:upright, 24),
      :assign(0, :tom),
    ])
    expect world.outcomes.has("no_travel_time")
  })
}

// Oak spends all of its old year's tunings. Two visits then end, each at any of its stages.
test "the server agrees with the model on which visits were missed" {
  progress: List<Step> = [:assign(0, :tom), :check_in(0, none), :record(0, none)]
  other: List<Step> = [:assign(1, :una), :check_in(1, none), :record(1, none)]
  var steps: List<Step> = [:book(:upright, 23), :book(:spinet, 23), :promise(:stage, 20, 2)]
  steps += [:book(:grand, 20), :book(:spinet, 20), :wait(1)]
  steps.extend(progress[..each(0..=3)])
  steps.extend(other[..each(0..=3)])
  steps += [:wait(1), :wait(1)]
  with_model_server(() => { expect not play(steps).rota.can_cover_one(:oak_old) })
}
