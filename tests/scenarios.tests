// Runs random computers, and checks the rules against what their consoles showed.
import random { Rng }
import simulation {
  Action, Allowances, Device, Job, Kind, Output, Run, RunTooLong, Scenario, Severity, Span,
}

const restart_notice = "** cut off by a panic, printing again **"

fn random_job(edit rng: Rng, name: Str, cpus: Int) -> Job {
  var actions = List<Action>()
  for n in 0..rng.below(12) {
    text = "{name}.{n}{"=".repeat(rng.below(10))};"
    actions.push(match rng.below(6) {
      0 => :work(rng.below(100) * 1us)
      1 => :sleep(rng.below(400) * 1us)
      2 => :emergency(text)
      3 | 4 => :log_at(Severity.all[rng.below(4)], text)
      else => :log(text)
    })
  }

  kind = [Kind.task, :task, :interrupt(0), :interrupt(1), :interrupt(255), :nmi][rng.below(6)]
  Job { name, kind, cpu: rng.below(cpus), start: rng.below(600) * 1us, actions }
}

fn random_device(edit rng: Rng, cpus: Int) -> Device {
  Device {
    name: "console",
    byte_time: rng.below(6) * 1us,
    chunk_size: 1 + rng.below(8),
    background_cpu: rng.below(cpus),
    threshold: if rng.below(2) == 0 { :debug } else { Severity.all[rng.below(4)] },
    allowances: Allowances {
      background: 1 + rng.below(60),
      task: 1 + rng.below(30),
      interrupt: 1 + rng.below(10),
      emergency: 1 + rng.below(60),
    },
  }
}

fn random_scenario(edit rng: Rng) -> Scenario {
  cpus = 1 + rng.below(3)
  Scenario {
    cpus,
    capacity: 1 + rng.below(12),
    store_time: rng.below(30) * 1us,
    patience: rng.below(80) * 1us,
    urgent_patience: rng.below(80) * 1us,
    consoles: List.filled_by(1 + rng.below(3), _ => random_device(edit rng, cpus)),
    jobs: List.filled_by(1 + rng.below(8), n => random_job(edit rng, "job{n}", cpus)),
  }
}

// In half of the scenarios, has some jobs pause a console, and resume it later in their actions.
fn maybe_add_pauses(edit rng: Rng, edit scenario: Scenario) {
  if rng.below(2) == 0 { return }
  for edit job in scenario.jobs {
    for _ in 0..rng.below(3) {
      (console, at) = (rng.below(scenario.consoles.size), rng.below(job.actions.size + 1))
      job.actions.insert(at + rng.below(job.actions.size + 1 - at), :resume(console))
      job.actions.insert(at, :pause(console))
    }
  }
}

fn messages(job: Job) -> List<Text> {
  job.actions.filter_map(action => match action {
    :log(text) | :log_at(_, text) | :emergency(text) | :panic(text) => some(text)
    :work(_) | :sleep(_) | :pause(_) | :resume(_) => none
  })
}

fn wanted_messages(job: Job, device: Device) -> List<Text> {
  actions = job.actions.filter(action => match action {
    :log(_) => device.threshold is :debug | :info
    :log_at(severity, _) => Int(severity) >= Int(device.threshold)
    else => true
  })

  messages(Job { ..job, actions })
}

// Expects only whole messages that the device wants, in order and once each. Returns how many were
// printed, reported or skipped.
fn accounted_for(output: Output, device: Device, jobs: [Job]) -> Int {
  var unseen = Set.of(jobs.flat_map(job => wanted_messages(job, device)))
  var next = 0, printed = 0, missed = 0
  var lines = output.lines.map(line => line.text)
  if lines.find(restart_notice) is some(at) {
    // A report goes out together with the record after it, so both may be repeated.
    start = if at >= 2 and lines[at - 2] == lines[at + 1] { at - 2 } else { at - 1 }
    lines.remove_range(start, at + 1)
  }

  for line in lines {
    words = line.words().list()
    if words[0] == "**" {
      missed += words[2].to_int() else panic("a report has a count")
      continue
    }

    sequence = words[0][1..].cut('/').0.to_int() else panic("a record has a number")
    expect sequence >= next and unseen.has(words[1]) and words.size == 2
    _ = unseen.swap_remove(words[1])
    next = sequence + 1
    printed += 1
  }

  expect missed == output.missed
  printed + missed + output.skipped
}

fn expect_bounded_turns(output: Output, allowances: Allowances) {
  for turn in output.turns {
    match turn.urgency {
      :background => expect turn.bytes <= allowances.background
      :task => expect turn.bytes <= allowances.task
      :interrupt => expect turn.bytes <= allowances.interrupt
      :emergency => expect turn.bytes <= allowances.emergency
      :panic => {}
    }
  }
}

test "every message is printed, reported or skipped, and each job's own delay is bounded" (
  seed: u64,
) {
  var rng = random.new(seed)
  var scenario = random_scenario(edit rng)
  maybe_add_pauses(edit rng, edit scenario)
  outcome = simulation.run(scenario)
  for console, output in outcome.consoles {
    (device, total) = (scenario.consoles[console], scenario.jobs.flat_map(messages).size)
    expect accounted_for(output, device, scenario.jobs) == total
    expect output.skipped == total - scenario.jobs.sum(job => wanted_messages(job, device).size)
    expect_bounded_turns(output, device.allowances)
  }

  for id, delay in outcome.delays {
    count = messages(scenario.jobs[id]).size
    var printing = 0s
    for console, output in outcome.consoles {
      turns = output.turns.filter(turn => turn.name == delay.name)
      expect turns.size <= wanted_messages(scenario.jobs[id], scenario.consoles[console]).size
      for turn in turns {
        printing += scenario.consoles[console].byte_time * turn.bytes
      }
    }

    expect delay.printing == printing and delay.storing <= scenario.store_time * count
    urgent = scenario.jobs[id].actions.count(action => action is :emergency(_))
    patience = scenario.patience * (count - urgent) + scenario.urgent_patience * urgent
    expect delay.waiting <= patience * scenario.consoles.size
    expect delay.held_up() >= 0s and delay.worst <= delay.total
  }
}

// A quiet computer seldom has several waits at once, so this one has many interrupts that only log.
test "every wait ends by itself, however patient the waiter is" (seed: u64) {
  var rng = random.new(seed)
  cpus = 2 + rng.below(3)
  consoles = List.filled_by(2 + rng.below(3), _ => Device {
    ..random_device(edit rng, cpus),
    byte_time: 5us,
    threshold: :debug,
  })

  jobs = List.filled_by(40, n => Job {
    name: "job{n}",
    kind: if rng.below(4) == 0 { :nmi } else { :interrupt(u8(n)) },
    cpu: rng.below(cpus),
    start: (n * 20 + rng.below(20)) * 1us,
    actions: [if rng.below(4) == 0 { :emergency("job{n};") } else { :log("job{n};") }],
  })

  var scenario = Scenario { cpus, consoles, jobs, patience: 1h, urgent_patience: 1h }
  maybe_add_pauses(edit rng, edit scenario)
  outcome = simulation.run(scenario)
  expect outcome.elapsed < 1s
  for console, output in outcome.consoles {
    expect accounted_for(output, consoles[console], jobs) == jobs.size
  }
}

// Nobody waits for their own CPU or for a more urgent context. So with all the ordinary printing on
// one CPU, only emergencies and panics ever wait.
test "patience makes no difference to an emergency or a panic" (seed: u64) {
  var rng = random.new(seed)
  var scenario = random_scenario(edit rng)
  for edit device in scenario.consoles { device.background_cpu = 0 }
  for edit job in scenario.jobs {
    if job.cpu != 0 {
      job.actions.retain(action => action is not :log(_) | :log_at(_, _))
    }

    if rng.below(8) == 0 { job.actions.push(:panic("halt")) }
  }

  patient = simulation.run(Scenario { ..scenario, patience: 1h })
  expect simulation.run(Scenario { ..scenario, patience: 0s }) == patient
  expect simulation.run(scenario) == patient
}

test "a panic's message is the last line on every console" (seed: u64) {
  var rng = random.new(seed)
  var scenario = random_scenario(edit rng)
  maybe_add_pauses(edit rng, edit scenario)
  (cpu, start) = (rng.below(scenario.cpus), rng.below(900) * 1us)
  scenario.jobs.push(Job { name: "fault", kind: :nmi, cpu, start, actions: [:panic("halt")] })
  outcome = simulation.run(scenario)

  totals = List.filled_by(scenario.consoles.size, console => {
    accounted_for(outcome.consoles[console], scenario.consoles[console], scenario.jobs)
  })

  for console, output in outcome.consoles {
    expect output.lines.last() is some(line) and line.text.ends_with(" halt")
    expect totals[console] == totals[0]
    expect_bounded_turns(output, scenario.consoles[console].allowances)
  }
}

test "a console that wants none of the messages changes nothing for anybody" (seed: u64) {
  var rng = random.new(seed)
  var scenario = random_scenario(edit rng)
  for edit job in scenario.jobs {
    job.actions.retain(action => action is not :emergency(_) | :log_at(:error, _))
  }

  plain = simulation.run(scenario)
  at = rng.below(scenario.consoles.size + 1)
  scenario.consoles.insert(at, Device {
    ..random_device(edit rng, scenario.cpus),
    threshold: :error,
  })

  var outcome = simulation.run(scenario)
  skipped = scenario.jobs.flat_map(messages).size
  expect outcome.consoles.remove(at) == Output { name: "console", skipped }
  expect outcome == plain
}

test "a download has the wire to itself once a chunk's time has passed" (seed: u64) {
  var rng = random.new(seed)
  var scenario = random_scenario(edit rng)

  // It has a CPU of its own, so that it's on time. An NMI could hold a chunk up for longer.
  (start, span) = (rng.below(900) * 1us, rng.below(900) * 1us)
  actions: List<Action> = [:pause(0), :sleep(span), :resume(0)]
  scenario.jobs.retain(job => job.kind != :nmi)
  scenario.jobs.push(Job { name: "download", cpu: scenario.cpus, start, actions })
  scenario.cpus += 1

  (device, output) = (scenario.consoles[0], simulation.run(scenario).consoles[0])
  quiet_at = start + device.byte_time * device.chunk_size
  expect not output.turns.any(turn => start < turn.time < start + span)
  expect not output.lines.any(line => quiet_at < line.time < start + span)
  expect accounted_for(output, device, scenario.jobs) == scenario.jobs.flat_map(messages).size
}

test "a run's text says which consoles are paused, and which a resume would get more from" (
  seed: u64,
) {
  var rng = random.new(seed)
  var scenario = random_scenario(edit rng), actions = List<Action>()
  var is_paused = List.filled(scenario.consoles.size, false)
  for _ in 0..rng.below(6) {
    console = rng.below(scenario.consoles.size)
    is_paused[console] = rng.below(3) > 0
    actions.push(:sleep(rng.below(900) * 1us))
    actions.push(if is_paused[console] { :pause(console) } else { :resume(console) })
  }

  scenario.jobs.push(Job { name: "download", actions })
  outcome = simulation.run(scenario)
  resumes = List.filled_by(scenario.consoles.size, console => Action.resume(console))
  scenario.jobs.push(Job { name: "later", start: 1h, actions: resumes })
  resumed = simulation.run(scenario)

  text = outcome.text()
  sections = text.split_text("\n\n").filter(section => section.starts_with("Console "))
  for console, output in outcome.consoles {
    has_more = resumed.consoles[console].lines.size > output.lines.size
    expect (output.is_paused, output.has_backlog) == (is_paused[console], has_more)
    expect sections[console].ends_with("\nStill paused, with more to print.") == has_more
    expect sections[console].ends_with("\nStill paused.") == (is_paused[console] and not has_more)
    expect sections[console].count("paused") == Int(is_paused[console])
  }
}

const longest = Duration.from_ms(Int.max_value())

// No time is negative, and no byte goes out faster than its wire allows.
fn expect_possible_times(outcome: Run, scenario: Scenario) {
  for delay in outcome.delays {
    spans = [delay.storing, delay.waiting, delay.printing, delay.held_up(), delay.worst]
    expect spans.all(span => 0s <= span <= delay.total)
  }

  for console, output in outcome.consoles {
    byte_time = scenario.consoles[console].byte_time
    var line_end = 0s, turn_end = 0s
    for line in output.lines {
      expect line.time - line_end >= byte_time * (line.text.size + 1)
      line_end = line.time
    }

    for turn in output.turns {
      expect turn.time >= turn_end and outcome.elapsed - turn.time >= byte_time * turn.bytes
      turn_end = turn.time + byte_time * turn.bytes
    }
  }
}

// Returns none if the run is refused for its length.
fn checked_run(scenario: Scenario) -> Run? {
  outcome = simulation.run(scenario) catch RunTooLong(_) { return none }
  expect_possible_times(outcome, scenario)
  outcome
}

// Returns a scenario that may have pauses and panics, and in which any kind of span may be `long`.
fn with_long_spans(seed: u64, long: Span) -> Scenario {
  var rng = random.new(seed)
  var scenario = random_scenario(edit rng)
  maybe_add_pauses(edit rng, edit scenario)
  if rng.below(2) == 0 { scenario.patience = long }
  if rng.below(2) == 0 { scenario.urgent_patience = long }
  if rng.below(20) == 0 { scenario.store_time = long }
  if rng.below(20) == 0 { scenario.consoles[0].byte_time = long }
  for edit job in scenario.jobs {
    at = rng.below(job.actions.size + 1)
    match rng.below(16) {
      0 => job.start = long
      1 => job.actions.insert(at, :sleep(long))
      2 => job.actions.insert(at, :work(long))
      3 | 4 | 5 => job.actions.insert(at, :panic("halt"))
      else => {}
    }
  }

  scenario
}

test "a span of the longest duration only matters if the run has to see it out" (seed: u64) {
  finite = checked_run(with_long_spans(seed, 1h)) else panic("hours are well within the limit")
  expected = if finite.elapsed < 1h { some(finite) } else { none }
  expect checked_run(with_long_spans(seed, longest)) == expected
}

test "a run's times are right up to the last microsecond before the longest duration" (seed: u64) {
  var scenario = with_long_spans(seed, 1h)
  early = simulation.run(scenario)
  for edit job in scenario.jobs { job.start += longest - 1us - early.elapsed }
  late = checked_run(scenario) else panic("its clock stops just short")
  expect late.elapsed == longest - 1us and late.delays == early.delays

  for edit job in scenario.jobs { job.start += 1us }
  expect checked_run(scenario) is none
}
