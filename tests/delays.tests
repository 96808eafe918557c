// Checks the delays of random computers against their definition. Each stretch, from a job's waking
// to its next sleep or its end, is timed in the run and then in another one that has no logging.
import random { Rng }
import simulation { Action, Allowances, Delay, Device, Job, Kind, Run, Scenario }

// Every time is a few whole milliseconds, or none, so that things often happen at the same moment.
fn random_scenario(edit rng: Rng) -> Scenario {
  (cpus, console_count) = (1 + rng.below(2), 1 + rng.below(2))
  Scenario {
    cpus,
    store_time: rng.below(3) * 1ms,
    patience: rng.below(6) * 1ms,
    urgent_patience: rng.below(6) * 1ms,
    consoles: List.filled_by(console_count, _ => Device {
      name: "console",
      byte_time: rng.below(2) * 1ms,
      chunk_size: 1 + rng.below(4),
      background_cpu: rng.below(cpus),
      allowances: Allowances { task: 1 + rng.below(6), interrupt: 1 + rng.below(3) },
    }),
    jobs: List.filled_by(1 + rng.below(6), n => Job {
      name: "job{n}",
      kind: [Kind.task, :task, :interrupt(0), :interrupt(1), :nmi][rng.below(5)],
      cpu: rng.below(cpus),
      start: rng.below(12) * 1ms,
      actions: List.filled_by(rng.below(7), _ => match rng.below(10) {
        0 => Action.sleep(0s)
        1 => :sleep(rng.below(8) * 1ms)
        2 => :emergency("e")
        3 | 4 => :log("m")
        5 => :pause(rng.below(console_count))
        6 => :resume(rng.below(console_count))
        else => :work(rng.below(5) * 1ms)
      }),
    }),
  }
}

// Returns when a job gets to the end of its first `count` actions. A run doesn't show that, so this
// has the job sleep there until long after everything else is over.
fn time_after(scenario: Scenario, id: Size, count: Size) -> Duration {
  var probe = copy scenario
  probe.jobs[id].actions.truncate(count)
  probe.jobs[id].actions.push(:sleep(1h))
  simulation.run(probe).elapsed - 1h
}

data Stretch {
  id: Size,
  start: Duration,
  end: Duration,
  work: List<Action>,
  order: List<Int>,
  lost: Duration = 0s,
}

// Jobs that wake together do so in the scenario's order. One that slept for no time comes after
// them, and keeps its order with any other that did.
fn stretches_of(scenario: Scenario, id: Size) -> List<Stretch> {
  job = scenario.jobs[id]
  var stretches = List<Stretch>(), work = List<Action>()
  var start: Duration = job.start, order: List<Int> = [start.ms(), 0, id]
  for index, action in job.actions + [Action.sleep(0s)].list() {
    if action is :work(_) { work.push(action) }
    :sleep(span) = action else continue
    end = time_after(scenario, id, index)
    stretches.push(Stretch { id, start, end, work: replace(edit work, []), order })
    start = end + span
    order = if span == 0s { [start.ms(), 1].list() + order } else { [start.ms(), 0, id] }
  }

  stretches
}

// Finds what each stretch lost, from a run in which it's a job of its own that only works.
fn timed_stretches(scenario: Scenario) -> List<Stretch> {
  var stretches = List<Stretch>()
  for id in 0..scenario.jobs.size { stretches.append(stretches_of(scenario, id)) }
  stretches.sort_with((a, b) => a.order < b.order)
  jobs = stretches.map(stretch => {
    Job { ..scenario.jobs[stretch.id], start: stretch.start, actions: stretch.work }
  })

  quiet = Scenario { ..scenario, jobs }
  for index, edit stretch in stretches {
    stretch.lost = stretch.end - time_after(quiet, index, stretch.work.size)
  }

  stretches
}

fn expect_losses(delay: Delay, losses: [Duration]) {
  var total = 0s, worst = 0s
  for lost in losses {
    total += lost
    worst = max(worst, lost)
  }

  expect (delay.name, delay.total, delay.worst) == (delay.name, total, worst)
}

// `outcome` is a run of the `calm` scenario in which one job, the culprit, panics after its last
// action. It gets there at `moment`.
data PanicRun { calm: Scenario, culprit: Size, moment: Duration, outcome: Run }

fn random_panic(seed: u64) -> PanicRun {
  var rng = random.new(seed)
  calm = random_scenario(edit rng)
  culprit = rng.below(calm.jobs.size)
  moment = time_after(calm, culprit, calm.jobs[culprit].actions.size)
  var scenario = copy calm
  scenario.jobs[culprit].actions.push(:panic("halt"))
  PanicRun { calm, culprit, moment, outcome: simulation.run(scenario) }
}

fn named_as_cut_short(outcome: Run) -> List<Text> {
  for line in outcome.text().lines() {
    names = line.strip_prefix("Cut short by the panic: ") else continue
    return names.split_text(", ").map(name => copy name)
  }

  []
}

test "a job's delay is how much later its stretches end than they would without logging" (
  seed: u64,
) {
  var rng = random.new(seed)
  scenario = random_scenario(edit rng)
  stretches = timed_stretches(scenario)
  for id, delay in simulation.run(scenario).delays {
    expect_losses(delay, stretches.filter(stretch => stretch.id == id).map(stretch => stretch.lost))
    expect delay.held_up() >= 0s
  }
}

test "a panic adds to its own job's delay, and keeps those of the stretches before it" (seed: u64) {
  PanicRun { calm, culprit, moment, outcome } = random_panic(seed)

  stretches = timed_stretches(calm)
  for id, delay in outcome.delays {
    expect delay.held_up() >= 0s
    begun = stretches.filter(stretch => stretch.id == id and stretch.start <= moment)
    var losses = begun.map(stretch => stretch.lost)
    if id == culprit {
      losses[losses.size - 1] += outcome.elapsed - moment
      expect_losses(delay, losses)
    } else if begun.all(stretch => stretch.end < moment) {
      expect_losses(delay, losses)
    }
  }
}

test "where nobody logs, nobody is delayed" (seed: u64) {
  var rng = random.new(seed)
  var scenario = random_scenario(edit rng)
  for edit job in scenario.jobs {
    job.actions.retain(action => action is not :log(_) | :emergency(_))
  }

  expect simulation.run(scenario).delays == scenario.jobs.map(job => Delay { name: job.name })
}

test "a delay is complete unless the run says that a panic cut it short" (seed: u64) {
  PanicRun { calm, culprit, moment, outcome } = random_panic(seed)
  named = named_as_cut_short(outcome)
  expect named.is_sorted() and not named.has(calm.jobs[culprit].name)
  expect named_as_cut_short(simulation.run(calm)) == []

  // A stretch that ends just as the panic comes may count either way. So may one that begins then
  // after a sleep of no time.
  stretches = timed_stretches(calm)
  for id, delay in outcome.delays {
    if id == culprit { continue }
    begun = stretches.filter(stretch => stretch.id == id and stretch.start <= moment)
    if named.has(delay.name) {
      expect begun.any(stretch => stretch.end >= moment)
    } else {
      woken = begun.filter(stretch => stretch.order < [moment.ms(), 1].list())
      expect woken.all(stretch => stretch.end <= moment)
      expect_losses(
        delay,
        begun.filter(stretch => stretch.end <= moment).map(stretch => stretch.lost),
      )
    }
  }
}
