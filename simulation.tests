// Examples of simulated runs, by subject. The tests of random scenarios are in tests/.

import unicode

const restart_notice = "** cut off by a panic, printing again **"
const longest = Duration.from_ms(Int.max_value())

// Devices

const port = Device { name: "port", byte_time: 1ms }
const warnings_port = Device { ..port, threshold: :warning }
const recorder = Device { name: "recorder", byte_time: 10us }

const short_turn_port = Device {
  ..port,
  allowances: Allowances { background: 100, task: 8, interrupt: 4, emergency: 40 },
}

// Scenarios to start from

// The port is the only console, and every setting but the number of CPUs has its default.
fn with_defaults(jobs: [Job], cpus: Count = 2) -> Scenario {
  Scenario { cpus, consoles: [port], jobs: copy jobs }
}

fn with_instant_storing(jobs: [Job]) -> Scenario {
  Scenario { ..with_defaults(jobs), store_time: 0s }
}

// A turn ends within a line, and a record stays half written for long enough to be interrupted.
fn with_short_turns_and_slow_storing(jobs: [Job]) -> Scenario {
  Scenario { ..with_defaults(jobs), consoles: [short_turn_port], store_time: 1ms }
}

fn with_two_slots(actions: List<Action>) -> Scenario {
  Scenario { ..with_defaults([Job { name: "a", actions }], cpus: 1), capacity: 2 }
}

// An interrupt logs 1 ms into another CPU's long line, so the next safe point is 3 ms away.
fn during_a_long_line(action: Action) -> Scenario {
  with_instant_storing([
    Job { name: "task", actions: [:log("x".repeat(70)), :work(5s)] },
    Job { name: "abs", kind: :interrupt(1), cpu: 1, start: 1ms, actions: [action] },
  ])
}

// Without the panic, a's work would end at 110.005 ms, and b's at 111.005 ms.
fn with_panic_at(start: Span) -> Scenario {
  with_defaults([
    Job { name: "a", actions: [:log("x".repeat(56)), :work(50ms)] },
    Job { name: "b", start: 61ms, actions: [:work(1ms)] },
    Job { name: "p", cpu: 1, start, actions: [:panic("halt")] },
  ])
}

// The NMI is stopped by the panic, so the task below it never finishes its chunk.
fn with_stuck_chunk(nmi_work: Span) -> Scenario {
  with_defaults([
    Job { name: "task", actions: [:log("hello")] },
    Job { name: "nmi", kind: :nmi, start: 1500us, actions: [:work(nmi_work)] },
    Job { name: "fault", cpu: 1, start: 2ms, actions: [:panic("halt")] },
  ])
}

// Reading a run

fn texts(output: Output) -> List<Text> { output.lines.map(line => line.text) }

fn turns(output: Output) -> List<(Text, Int, Ending)> {
  output.turns.map(turn => (turn.name, Int(turn.bytes), turn.ending))
}

fn urgencies(output: Output) -> List<Urgency> { output.turns.map(turn => turn.urgency) }

fn background_turn(time: Duration, bytes: Size) -> TurnTaken {
  TurnTaken { time, name: "background", urgency: :background, bytes, ending: :caught_up }
}

// A table leaves a character as it is unless that's unsafe.
fn is_safe_in_table(text: Text) -> Bool { unicode.format_table([[text].list()], []) == "{text}\n" }

// Scenarios and their settings

test "a scenario may be empty, but can't name a CPU that it lacks" {
  expect run(Scenario { consoles: [], jobs: [] }) == Run { consoles: [], delays: [], elapsed: 0s }
  stray_job = with_short_turns_and_slow_storing([Job { name: "a", cpu: 2, actions: [] }])
  expect run(stray_job) fails NoSuchCpu { name: "a", cpu: 2 }

  stray_task = Scenario { consoles: [Device { ..short_turn_port, background_cpu: 1 }], jobs: [] }
  expect run(stray_task) fails NoSuchCpu { name: "port", cpu: 1 }
}

test "a scenario can't name a console that it lacks" {
  action = each(Action.pause(1), :resume(1))
  scenario = with_instant_storing([Job { name: "download", actions: [action, :log("a")] }])
  expect run(scenario) fails NoSuchConsole { name: "download", console: 1 }

  message = run(scenario).text() catch e { "{e}" }
  expect message == "download pauses or resumes console 1, which the scenario doesn't have"
}

test "a scenario can't name a console that it lacks, even in an action that's never reached" {
  jobs = [Job { name: "a", actions: [:panic("halt"), :pause(1)] }]
  message = run(with_defaults(jobs, cpus: 1)).text() catch e { "{e}" }
  expect message == "a pauses or resumes console 1, which the scenario doesn't have"
}

test "records are cut at the scenario's size" {
  jobs = [Job { name: "a", actions: [:log("fits"), :log("too long")] }]
  scenario = Scenario { ..with_short_turns_and_slow_storing(jobs), record_size: 4 }
  expect texts(run(scenario).consoles[0]) == ["#0 fits", "#1 too  [truncated]"]
}

test "each console has its own chunk size, and its own CPU for the background task" {
  second = Device { ..short_turn_port, chunk_size: 10, background_cpu: 1 }
  jobs = [
    Job { name: "a", actions: [:log("a line that takes a long time to print"), :work(1s)] },
    Job { name: "quiet", cpu: 1, start: 18ms, actions: [:work(1ms)] },
  ]

  // The second console's background task starts at 17 ms, and the first one's has to wait for a.
  scenario = with_short_turns_and_slow_storing(jobs)
  outcome = run(Scenario { ..scenario, consoles: [short_turn_port, second] })
  expect outcome.delays[1].held_up() == 9ms
  expect outcome.consoles.map(output => output.turns[1].time) == [1017ms, 17ms]
}

// Scheduling

test "ready jobs run from the highest down, and equal ones in the order that they woke" {
  outcome = run(with_short_turns_and_slow_storing([
    Job { name: "busy", kind: :nmi, actions: [:work(5ms)] },
    Job { name: "second task", start: 2ms, actions: [:log("d")] },
    Job { name: "first task", start: 1ms, actions: [:log("c")] },
    Job { name: "low", kind: :interrupt(1), start: 3ms, actions: [:log("b")] },
    Job { name: "high", kind: :interrupt(2), start: 4ms, actions: [:log("a")] },
  ]))

  expect texts(outcome.consoles[0]) == ["#0 a", "#1 b", "#2 c", "#3 d"]
}

test "an NMI doesn't preempt another on its CPU" {
  outcome = run(with_instant_storing([
    Job { name: "first", kind: :nmi, actions: [:work(5ms), :log("a")] },
    Job { name: "second", kind: :nmi, start: 1ms, actions: [:log("b")] },
  ]))

  expect outcome.consoles[0].lines
    == [Line { time: 10ms, text: "#0 a" }, Line { time: 15ms, text: "#1 b" }]
}

test "the highest interrupt is masked during a chunk, so it takes over at the safe point" {
  outcome = run(with_short_turns_and_slow_storing([
    Job { name: "task", actions: [:log("routine")] },
    Job { name: "timer", kind: :interrupt(255), start: 2ms, actions: [:log("tick")] },
  ]))

  expect turns(outcome.consoles[0])[..2]
    == [("task", 4, :taken_over), ("timer", 4, :left_to_background)]
  expect outcome.delays[1].held_up() == 3ms
}

// Storing and missing records

test "nested interrupts log while the records below them are half written" {
  jobs = [
    Job { name: "task", actions: [:log("outer")] },
    Job { name: "low", kind: :interrupt(1), start: 500us, actions: [:log("middle")] },
    Job { name: "high", kind: :interrupt(2), start: 700us, actions: [:log("inner")] },
    Job { name: "late", kind: :interrupt(1), start: 800us, actions: [:log("not nested")] },
  ]

  expect texts(run(with_short_turns_and_slow_storing(jobs)).consoles[0])
    == ["#0 inner", "#1 middle", "#2 not nested", "#3 outer"]

  // With two slots, the third writer finds both of them taken.
  scenario = Scenario { ..with_short_turns_and_slow_storing(jobs[..3]), capacity: 2 }
  expect run(scenario).consoles[0].missed == 1
}

test "a slow console misses records that a fast one prints" {
  fast = Device { name: "fast", byte_time: 1us }
  jobs = [Job { name: "a", actions: List.filled_by(6, n => Action.log("message {n}")) }]
  outcome = run(Scenario { capacity: 1, consoles: [fast, short_turn_port], jobs })
  expect outcome.consoles[0].lines.size == 6 and outcome.consoles[0].missed == 0
  expect outcome.consoles[1].missed == 2
  expect texts(outcome.consoles[1]) == [
    "#0 message 0",
    "#1 message 1",
    "** missed 1 record, 1 in all **",
    "#3 message 3",
    "** missed 1 record, 2 in all **",
    "#5 message 5",
  ]
}

test "a logger that's refused a slot reports it without waiting for the stalled writer" {
  jobs = [
    Job { name: "stalled", actions: [:log("late")] },
    Job { name: "busy", kind: :interrupt(0), start: 500us, actions: [:work(1s)] },
    Job { name: "refused", cpu: 1, start: 1ms, actions: [:emergency("no room")] },
  ]

  output = run(Scenario { ..with_short_turns_and_slow_storing(jobs), capacity: 1 }).consoles[0]
  expect output.lines[0] == Line { time: 33ms, text: "** missed 1 record, 1 in all **" }
}

// Taking turns

test "duty passes from a task to a waiting one, and then to the background task" {
  outcome = run(with_short_turns_and_slow_storing([
    Job { name: "a", actions: [:log("first line")] },
    Job { name: "b", cpu: 1, start: 2ms, actions: [:log("second line")] },
  ]))

  expect outcome.consoles[0].lines
    == [Line { time: 15ms, text: "#0 first line" }, Line { time: 30ms, text: "#1 second line" }]
  expect turns(outcome.consoles[0])
    == [("a", 8, :passed_to_waiter), ("b", 8, :left_to_background), ("background", 13, :caught_up)]
  expect outcome.delays == [
    Delay { name: "a", storing: 1ms, printing: 8ms, total: 9ms, worst: 9ms },
    Delay { name: "b", storing: 1ms, waiting: 6ms, printing: 8ms, total: 15ms, worst: 15ms },
  ]
  expect outcome.elapsed == 30ms
}

test "a console stands still if its turn passes to an interrupted waiter" {
  output = run(with_defaults([
    Job { name: "a", actions: [:log("x".repeat(100))] },
    Job { name: "b", cpu: 1, start: 1ms, actions: [:log("b")] },
    Job { name: "busy", kind: :interrupt(1), cpu: 1, start: 2ms, actions: [:work(1s)] },
  ])).consoles[0]

  expect turns(output) == [("a", 64, :passed_to_waiter), ("b", 45, :caught_up)]
  expect output.turns[1].time == 1002ms
  expect output.lines[1] == Line { time: 1047ms, text: "#1 b" }
}

test "an NMI logs as an interrupt" {
  outcome = run(with_instant_storing([
    Job { name: "task", actions: [:log("engine started")] },
    Job { name: "nmi", kind: :nmi, cpu: 1, start: 1ms, actions: [:log("tick")] },
  ]))

  expect turns(outcome.consoles[0])
    == [("task", 4, :taken_over), ("nmi", 16, :left_to_background), ("background", 6, :caught_up)]
  expect urgencies(outcome.consoles[0]) == [:task, :interrupt, :background]
}

test "nested interrupts on two CPUs don't wait for each other's consoles" {
  jobs = [
    Job { name: "low 0", kind: :interrupt(1), actions: [:log("a routine message")] },
    Job { name: "low 1", kind: :interrupt(1), cpu: 1, start: 17ms, actions: [:log("routine")] },
    Job { name: "high 0", kind: :interrupt(2), start: 19ms, actions: [:log("tick")] },
    Job { name: "high 1", kind: :interrupt(2), cpu: 1, start: 19ms, actions: [:log("tick")] },
  ]

  // Each low interrupt is at a safe point on a different console when its high one starts to log.
  device = Device { ..short_turn_port, allowances: Allowances { interrupt: 16 } }
  scenario = Scenario {
    ..with_short_turns_and_slow_storing(jobs),
    consoles: [device, device],
    patience: 1h,
    urgent_patience: 1h,
  }

  expect run(scenario).elapsed < 1s
}

// Emergencies

test "an emergency takes over at the end of a chunk, on its own CPU or another" {
  cpu = Size(each(0, 1))
  outcome = run(with_short_turns_and_slow_storing([
    Job { name: "task", actions: [:log("routine")] },
    Job { name: "brakes", kind: :interrupt(1), cpu, start: 2ms, actions: [:emergency("no air")] },
  ]))

  expect turns(outcome.consoles[0]) == [("task", 4, :taken_over), ("brakes", 17, :caught_up)]
  expect texts(outcome.consoles[0]) == ["#0 routine", "#1 no air"]
}

test "a task doesn't wait behind an emergency" {
  outcome = run(with_short_turns_and_slow_storing([
    Job { name: "brakes", actions: [:emergency("no air")] },
    Job { name: "task", cpu: 1, start: 2ms, actions: [:log("routine")] },
  ]))

  expect turns(outcome.consoles[0]) == [("brakes", 21, :caught_up)]
  expect outcome.delays[1].total == 1ms
}

test "an NMI that lands inside a chunk neither takes the console nor waits for it" {
  outcome = run(with_short_turns_and_slow_storing([
    Job { name: "task", actions: [:log("routine")] },
    Job { name: "watchdog", kind: :nmi, start: 2ms, actions: [:emergency("late")] },
  ]))

  expect outcome.delays[1] == Delay { name: "watchdog", storing: 1ms, total: 1ms, worst: 1ms }
  expect texts(outcome.consoles[0]) == ["#0 routine", "#1 late"]
}

test "an emergency's line waits for a task's work, if the background task shares its CPU" {
  (background_cpu, time) = each<(Size, Duration)>((0, 10_112_010us), (1, 112_010us))
  var scenario = with_defaults([
    Job { name: "task", actions: [:log("x".repeat(100)), :work(10s)] },
    Job { name: "abs", kind: :nmi, start: 2ms, actions: [:emergency("skid")] },
  ])

  scenario.consoles[0].background_cpu = background_cpu
  expect run(scenario).consoles[0].lines[1] == Line { time, text: "#1 skid" }
}

test "after an emergency, a job's next message has the job's own urgency again" {
  jobs = [Job { name: "a", actions: [:emergency("skid"), :log("x".repeat(100))] }]
  output = run(with_instant_storing(jobs)).consoles[0]
  expect turns(output)
    == [("a", 8, :caught_up), ("a", 64, :left_to_background), ("background", 40, :caught_up)]
  expect urgencies(output) == [:emergency, :task, :background]
}

// Patience

test "a waiter leaves when its patience runs out" {
  jobs = [
    Job { name: "a", actions: [:log("first line")] },
    Job { name: "b", cpu: 1, start: 2ms, actions: [:log("second line")] },
  ]

  scenario = with_short_turns_and_slow_storing(jobs)
  outcome = run(Scenario { ..scenario, patience: 2500us, urgent_patience: 2500us })
  expect outcome.delays[1].waiting == 2500us and outcome.delays[1].printing == 0s
  expect texts(outcome.consoles[0]) == ["#0 first line", "#1 second line"]
}

test "an emergency waits for a safe point, even if tasks never wait" {
  outcome = run(Scenario { ..during_a_long_line(:emergency("skid")), patience: 0s })
  expect outcome.consoles[0].lines[1] == Line { time: 82ms, text: "#1 skid" }
  expect outcome.delays[1].waiting == 3ms
  expect turns(outcome.consoles[0]) == [("task", 4, :taken_over), ("abs", 78, :caught_up)]
}

test "an emergency leaves when its own patience runs out" {
  scenario = during_a_long_line(:emergency("skid"))
  outcome = run(Scenario { ..scenario, patience: 100ms, urgent_patience: 1ms })
  expect outcome.delays[1] == Delay { name: "abs", waiting: 1ms, total: 1ms, worst: 1ms }
  expect outcome.consoles[0].lines[1] == Line { time: 5082ms, text: "#1 skid" }
}

test "a panic waits for a safe point, even if tasks never wait" {
  outcome = run(Scenario { ..during_a_long_line(:panic("skid")), patience: 0s })
  expect outcome.consoles[0].lines
    == [Line { time: 74ms, text: "#0 {"x".repeat(70)}" }, Line { time: 82ms, text: "#1 skid" }]
}

test "each wait has the limit for its message's urgency, which is 100 ms by default" {
  (action, limit) =
    each<(Action, Duration)>((:log("a"), 2ms), (:emergency("a"), 3ms), (:panic("a"), 3ms))
  kind = each(Kind.task, :interrupt(1), :nmi)
  stalled = with_instant_storing([
    Job { name: "owner", actions: [:log("routine")] },
    Job { name: "hang", kind: :nmi, start: 1ms, actions: [:work(1s)] },
    Job { name: "waiter", kind, cpu: 1, start: 2ms, actions: [action] },
  ])

  expect run(stalled).delays[2].waiting == 100ms
  expect run(Scenario { ..stalled, patience: 2ms, urgent_patience: 3ms }).delays[2].waiting == limit
}

// Thresholds

test "a logger neither waits nor prints on a console that skips its message" {
  jobs = [
    Job { name: "task", actions: [:log_at(:warning, "x".repeat(70))] },
    Job {
      name: "timer",
      kind: :interrupt(1),
      cpu: 1,
      start: 1ms,
      actions: [:log_at(:debug, "tick")],
    },
  ]

  outcome = run(Scenario { cpus: 2, store_time: 0s, consoles: [warnings_port], jobs })
  expect outcome.delays[1] == Delay { name: "timer" }
  expect turns(outcome.consoles[0])
    == [("task", 64, :left_to_background), ("background", 12, :caught_up)]
  expect outcome.consoles[0].lines == [Line { time: 76ms, text: "#0/W {"x".repeat(70)}" }]
  expect outcome.text().contains("xxx\nSkipped: 1\n\nTurns on port\n")
}

test "an emergency reaches the slow port amid chatter that only the recorder prints" {
  actions = List.filled(200, Action.log_at(:debug, "tick")) + [Action.emergency("skid")].list()
  jobs = [Job { name: "task", actions }]
  outcome = run(Scenario { store_time: 0s, consoles: [warnings_port, recorder], jobs })
  expect outcome.consoles[0].lines == [Line { time: 32900us, text: "#200 skid" }]
  expect outcome.consoles[1].lines.size == 201
  expect outcome.consoles[1].lines[200] == Line { time: 33ms, text: "#200 skid" }
  expect outcome.consoles.map(output => (output.missed, output.skipped)) == [(0, 200), (0, 0)]
  expect outcome.delays[0].total == 33ms and outcome.text().count("Skipped") == 1
}

test "a logger that's refused a slot only goes to the consoles that wanted its message" {
  severity = each(Severity.info, :warning)
  jobs = [
    Job { name: "stalled", actions: [:log_at(:error, "x".repeat(70)), :log("late")] },
    Job { name: "busy", kind: :interrupt(0), start: 66500us, actions: [:work(1s)] },
    Job { name: "refused", cpu: 1, start: 70ms, actions: [:log_at(severity, "no room")] },
  ]

  // The port has the end of the first line left, and its background task can't run.
  consoles = [warnings_port, recorder].list()
  outcome = run(Scenario { cpus: 2, capacity: 1, store_time: 1ms, consoles, jobs })
  visited = outcome.consoles.map(output => output.turns.any(turn => turn.name == "refused"))
  expect visited == [severity == :warning, true]
  expect outcome.consoles.map(output => output.missed) == [if severity == :info { 0 } else { 1 }, 1]
}

test "a skipped message doesn't wake the background task for somebody else's line" {
  jobs = [
    Job { name: "a", cpu: 1, actions: [:log_at(:warning, "oil")] },
    Job { name: "b", cpu: 1, kind: :nmi, start: 10us, actions: [:log("tick"), :work(1ms)] },
  ]

  // The NMI lands while the task is on the recorder, and has yet to get to the port.
  outcome = run(Scenario { cpus: 2, store_time: 0s, consoles: [recorder, warnings_port], jobs })
  expect turns(outcome.consoles[1]) == [("a", 9, :caught_up)]
}

// Pausing a console

test "a job that resumes a console leaves the printing to the background task" {
  jobs = [Job { name: "a", actions: [:pause(0), :log("a"), :sleep(50ms), :resume(0)] }]
  outcome = run(Scenario { ..with_instant_storing(jobs), cpus: 1, capacity: 8 })
  expect outcome.delays == [Delay { name: "a" }]
  expect outcome.consoles[0].turns == [background_turn(50ms, 5)]
  expect outcome.consoles[0].lines == [Line { time: 55ms, text: "#0 a" }]
}

test "a pause ends another CPU's turn with its chunk, and the line goes on afterwards" {
  jobs = [
    Job { name: "a", actions: [:log("abcdefgh")] },
    Job { name: "b", cpu: 1, start: 5ms, actions: [:pause(0), :sleep(20ms), :resume(0)] },
  ]

  outcome = run(Scenario { ..with_instant_storing(jobs), capacity: 8 })
  expect outcome.consoles[0].turns == [
    TurnTaken { time: 0s, name: "a", urgency: :task, bytes: 8, ending: :taken_over },
    background_turn(25ms, 4),
  ]
  expect outcome.consoles[0].lines == [Line { time: 29ms, text: "#0 abcdefgh" }]
  expect outcome.delays.map(delay => delay.total) == [8ms, 0s]
}

test "a pause lets a waiter go at once, even if the owner is stuck in its chunk" {
  outcome = run(with_instant_storing([
    Job { name: "owner", actions: [:log("routine")] },
    Job { name: "hang", kind: :nmi, start: 1ms, actions: [:work(4ms), :pause(0), :work(1s)] },
    Job { name: "waiter", cpu: 1, start: 2ms, actions: [:log("a"), :emergency("b")] },
  ]))

  expect outcome.delays[2] == Delay { name: "waiter", waiting: 3ms, total: 3ms, worst: 3ms }
  expect turns(outcome.consoles[0]) == [("owner", 4, :taken_over)]
  expect outcome.consoles[0].lines == []
}

test "the background task starts again after a brief pause, in a chunk or between two" {
  cpu = Size(each(0, 1))
  outcome = run(with_instant_storing([
    Job { name: "a", actions: [:pause(0), :log("abcdefgh"), :resume(0)] },
    Job { name: "b", cpu, start: 1ms, actions: [:pause(0), :resume(0)] },
  ]))

  expect turns(outcome.consoles[0])
    == [("background", 4, :taken_over), ("background", 8, :caught_up)]
  expect outcome.consoles[0].lines == [Line { time: 12ms, text: "#0 abcdefgh" }]
}

test "a run may end with a console still paused" {
  jobs = [Job { name: "a", actions: [:pause(0), :log("a")] }]
  outcome = run(Scenario { ..with_instant_storing(jobs), cpus: 1, capacity: 8 })
  expect outcome.elapsed == 0s
  expect outcome.consoles == [Output { name: "port", is_paused: true, has_backlog: true }]
}

// Panics

test "a panic lets another CPU finish its chunk, prints everything, and ends the run" {
  outcome = run(with_short_turns_and_slow_storing([
    Job { name: "task", actions: [:log("routine"), :log("never")] },
    Job { name: "fault", cpu: 1, start: 2ms, actions: [:panic("halt"), :log("never")] },
    Job { name: "later", cpu: 1, start: 1h, actions: [:log("never")] },
  ]))

  expect texts(outcome.consoles[0]) == ["#0 routine", "#1 halt"]
  expect turns(outcome.consoles[0]) == [("task", 4, :taken_over), ("fault", 15, :caught_up)]
  expect outcome.panicked == "fault" and outcome.elapsed == 20ms
  expect outcome.delays.map(delay => delay.total) == [2ms, 18ms, 0s]
  expect outcome.delays[0].printing == 1ms
}

test "a panic prints on the consoles in the scenario's order" {
  scenario = with_defaults([Job { name: "a", actions: [:panic("halt")] }], cpus: 1)
  port_first = run(Scenario { ..scenario, consoles: [port, recorder] })
  expect port_first.consoles[0].lines == [Line { time: 8005us, text: "#0 halt" }]
  expect port_first.consoles[1].lines == [Line { time: 8085us, text: "#0 halt" }]

  recorder_first = run(Scenario { ..scenario, consoles: [recorder, port] })
  expect recorder_first.consoles[0].lines == [Line { time: 85us, text: "#0 halt" }]
  expect recorder_first.consoles[1].lines == [Line { time: 8085us, text: "#0 halt" }]
}

test "a record that a panic interrupts is reported, and not printed" {
  outcome = run(with_short_turns_and_slow_storing([
    Job { name: "task", actions: [:log("half written")] },
    Job { name: "fault", kind: :interrupt(0), start: 500us, actions: [:panic("halt")] },
  ]))

  expect texts(outcome.consoles[0]) == ["** missed 1 record, 1 in all **", "#0 halt"]
}

test "a panic prints on a console that was paused partway through a line" {
  outcome = run(with_instant_storing([
    Job { name: "a", actions: [:log("abcdefgh")] },
    Job { name: "b", cpu: 1, start: 1ms, actions: [:pause(0), :sleep(9ms), :panic("halt")] },
  ]))

  expect outcome.consoles[0].lines
    == [Line { time: 18ms, text: "#0 abcdefgh" }, Line { time: 26ms, text: "#1 halt" }]
}

test "a panic that runs out of patience halts the other CPU before it seizes the console" {
  jobs = [
    Job { name: "task", actions: [:log("routine")] },
    Job { name: "fault", cpu: 1, start: 1500us, actions: [:panic("halt")] },
  ]

  scenario = with_short_turns_and_slow_storing(jobs)
  outcome = run(Scenario { ..scenario, patience: 1ms, urgent_patience: 1ms })
  expect texts(outcome.consoles[0]) == ["#0", restart_notice, "#0 routine", "#1 halt"]
}

test "a panic seizes a console whose owner was interrupted inside a chunk" {
  cpu = Size(each(0, 1))
  outcome = run(with_short_turns_and_slow_storing([
    Job { name: "task", actions: [:log("routine")] },
    Job { name: "hang", kind: :nmi, start: 3500us, actions: [:work(1ms), :panic("halt")] },
    Job { name: "fault", kind: :nmi, cpu, start: 4ms, actions: [:panic("halt")] },
  ]))

  expect texts(outcome.consoles[0]) == ["#0", restart_notice, "#0 routine", "#1 halt"]
  expect outcome.delays.map(delay => delay.waiting) == [0s, 0s, if cpu == 1 { 100ms } else { 0s }]
}

test "a panic prints on the consoles that are safe before it seizes one" {
  jobs = [
    Job { name: "task", actions: [:log("routine")] },
    Job { name: "fault", kind: :nmi, start: 2500us, actions: [:panic("halt")] },
  ]

  scenario = with_short_turns_and_slow_storing(jobs)
  outcome = run(Scenario { ..scenario, consoles: [short_turn_port, short_turn_port] })
  expect texts(outcome.consoles[1]) == ["#0 routine", "#1 halt"]
  expect outcome.consoles[0].turns[1].time == outcome.consoles[1].lines[1].time
}

// Delays

test "a task that never logs is only held up by the background task's current chunk" {
  outcome = run(with_short_turns_and_slow_storing([
    Job { name: "a", cpu: 1, actions: [:log("a line that takes a long time to print")] },
    Job { name: "quiet", start: 10ms, actions: [:work(5ms), :sleep(2ms), :work(5ms)] },
  ]))

  expect outcome.delays[1] == Delay { name: "quiet", total: 5ms, worst: 3ms }
  expect outcome.delays[1].held_up() == 5ms
}

test "a job is delayed by logging that ended before it woke" {
  outcome = run(with_instant_storing([
    Job {
      name: "a",
      actions: [:log("fuel"), :work(10ms), :sleep(20ms), :log("fuel"), :work(10ms)],
    },
    Job { name: "b", start: 9ms, actions: [:work(1ms), :sleep(34ms), :work(1ms)] },
  ]))

  expect outcome.delays == [
    Delay { name: "a", printing: 16ms, total: 16ms, worst: 8ms },
    Delay { name: "b", total: 11ms, worst: 8ms },
  ]
  expect outcome.delays[1].held_up() == 11ms and outcome.elapsed == 57ms
}

test "a job is delayed by an interrupt that it would have ended before" {
  outcome = run(with_instant_storing([
    Job { name: "a", actions: [:log("fuel"), :work(10ms)] },
    Job { name: "timer", kind: :interrupt(1), start: 12ms, actions: [:work(5ms)] },
  ]))

  expect outcome.delays
    == [Delay { name: "a", printing: 8ms, total: 13ms, worst: 13ms }, Delay { name: "timer" }]
  expect outcome.delays[0].held_up() == 5ms and outcome.elapsed == 23ms
}

test "a run sees out a job's last sleep, which is no part of its delay" {
  outcome = run(with_defaults([Job { name: "a", actions: [:log("a"), :sleep(1s)] }], cpus: 1))
  expect outcome.consoles[0].lines == [Line { time: 5005us, text: "#0 a" }]
  expect outcome.delays[0].total == 5005us and outcome.elapsed == 1_005_005us
}

// Delays that a panic cuts short

test "a stretch that a panic cuts short is charged its CPU's logging since it woke" {
  outcome = run(with_instant_storing([
    Job { name: "a", actions: [:log("fuel"), :work(10ms)] },
    Job { name: "b", start: 9ms, actions: [:work(1ms)] },
    Job { name: "fault", kind: :nmi, cpu: 1, start: 12ms, actions: [:panic("halt")] },
  ]))

  expect outcome.delays.map(delay => delay.total) == [8ms, 0s, 8ms]
}

test "a stretch that a panic cuts short adds to the job's earlier ones" {
  outcome = run(with_instant_storing([
    Job { name: "a", actions: [:log("fuel"), :sleep(2ms), :log("fuel"), :work(10ms)] },
    Job { name: "b", start: 5ms, actions: [:work(1ms), :sleep(4ms), :work(1ms)] },
    Job { name: "fault", kind: :nmi, cpu: 1, start: 20ms, actions: [:panic("halt")] },
  ]))

  // It waits for a's first line from 5 to 8 ms, and for its second from 13 to 18 ms.
  expect outcome.delays[1] == Delay { name: "b", total: 8ms, worst: 5ms, is_cut_short: true }
}

test "a run says which jobs a panic cut short, and keeps their figures" {
  outcome = run(with_panic_at(110ms))
  expect outcome.delays.map(delay => delay.total) == [60005us, 0s, 8005us]
  expect outcome.delays.map(delay => delay.is_cut_short) == [true, true, false]
  expect outcome.text().ends_with(
    "{outcome.delays_table()}Cut short by the panic: a, b\n\nEnded at 118.005 ms in a panic by p."
  )
}

test "a panic cuts short no job that has already ended" {
  outcome = run(with_panic_at(120ms))
  expect outcome.delays[1].total == 49005us and not outcome.text().contains("Cut short")
}

// A run's text

test "a run's text shows the output, the turns and the delays" {
  jobs = [Job { name: "engine", actions: [:log("started")] }]
  expect run(with_short_turns_and_slow_storing(jobs)).text() == """
    Console port
        ms  line
    12.000  #0 started

    Turns on port
       ms  who         urgency     bytes  ending
    1.000  engine      task            8  left to background
    9.000  background  background      3  caught up

    Delays in ms
    job     storing  waiting  printing  held up  total  worst
    engine    1.000    0.000     8.000    0.000  9.000  9.000

    Ended at 12.000 ms.
    """
}

test "a run says that a console is still paused, unless it was resumed" {
  var actions: List<Action> = [:pause(0), :log("a"), :log("b"), :emergency("skid")]
  paused = run(with_two_slots(actions))
  expect paused.consoles[0].lines == []
  expect paused.text().starts_with("Console port\nms  line\nStill paused, with more to print.\n\n")

  actions.push(:resume(0))
  resumed = run(with_two_slots(actions))
  expect texts(resumed.consoles[0]) == ["** missed 1 record, 1 in all **", "#1 b", "#2 skid"]
  expect not resumed.text().contains("pause")
}

test "a paused console has no more to print if it skipped the message" {
  scenario = Scenario {
    ..with_two_slots([:pause(0), :log_at(:debug, "a")]),
    consoles: [warnings_port],
  }

  expect run(scenario).text().starts_with("Console port\nms  line\nSkipped: 1\nStill paused.\n\n")
}

test "a console is still paused after a panic has printed on it" {
  outcome = run(with_two_slots([:pause(0), :log("a"), :panic("halt")]))
  expect outcome.text().contains("  #1 halt\nStill paused.\n\nTurns on port\n")
}

test "a run's text keeps a tab, and shows the code of a character that's unsafe to print" {
  actions: List<Action> = [:log("rpm\t1450"), :log("a\u{200f}b"), :log("c\u{9b}d")]
  outcome = run(with_defaults([Job { name: "a", actions }], cpus: 1))
  expect texts(outcome.consoles[0]) == ["#0 rpm\t1450", "#1 a\u{200f}b", "#2 c\u{9b}d"]
  expect outcome.text().lines()[1..5]
    == ["    ms  line", "12.005  #0 rpm\t1450", `21.010  #1 a\u{200f}b`, `29.015  #2 c\u{9b}d`]
}

test "a run's text shows every character of a line, as itself or else by its code" {
  var sent = "", shown = ""
  for code in 0..=0x10ffff {
    character = Char.of(u32(code)) else continue
    sent.push_char(character)
    is_kept = character == '\t' or is_safe_in_table("{character}")
    shown.add(if is_kept { "{character}" } else { "\\u\{{code.hex(1)}}" })
  }

  output = Output { name: "port", lines: [Line { time: 1ms, text: sent }] }
  text = Run { consoles: [output], delays: [], elapsed: 1ms }.text()
  expect text.starts_with("Console port\n   ms  line\n1.000  {shown}\n\n")
}

test "one job's name can't hide another's that was cut short" {
  var scenario = with_panic_at(110ms)
  scenario.jobs[1].name = "\rb"
  expect run(scenario).text().lines().has(`Cut short by the panic: a, \u{d}b`)
}

// The longest duration

test "a run is refused if its clock would reach the longest duration" {
  scenario = each(
    Scenario { ..with_stuck_chunk(5ms), urgent_patience: longest },
    with_defaults([Job { name: "a", actions: [:sleep(longest), :log("a")] }], cpus: 1),
    with_defaults([Job { name: "a", actions: [:work(longest)] }], cpus: 1),
    with_defaults([Job { name: "a", start: longest, actions: [] }], cpus: 1),
  )

  message = run(scenario).text() catch e { "{e}" }
  expect message
    == "the run's clock would reach the longest duration, which is 2^60 microseconds, or over 36,000 years"
}

test "a wait may take decades" {
  outcome = run(Scenario { ..with_stuck_chunk(5ms), urgent_patience: 1_000_000_000_000ms })
  expect outcome.text().ends_with("Ended at 1000000000061.005 ms in a panic by fault.")
}

test "work may be as long as the longest duration, if a panic stops it" {
  lines = run(with_stuck_chunk(longest)).consoles[0].lines
  expect lines.last() == Line { time: 161005us, text: "#1 halt" }
}

test "a patience may be the longest duration, if no wait takes that long" {
  scenario = with_defaults([
    Job { name: "engine", actions: [:work(2ms), :log("engine started")] },
    Job { name: "abs", kind: :interrupt(1), cpu: 1, start: 5ms, actions: [:emergency("skid")] },
  ])

  text = run(Scenario { ..scenario, patience: longest, urgent_patience: longest }).text()
  expect text == run(scenario).text() and text.ends_with("Ended at 28.005 ms.")
}
