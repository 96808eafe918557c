// Runs a scenario against the real log, jumping from one event to the next.
import ../anylog { Context, KernelLog, Reservation, Severity, Turn, Urgency }
import ./cpu { Cpu, background_priority, priority_of }
import ./outcome { Delay, Line, Output, Run, TurnTaken }
import ./scenario { Action, RunTooLong, Scenario, urgency_of }
import ./stretch { Stretch, ends_without_logging }

// A sum of Durations stops at this one, so a clock that got there would stand still.
const longest_duration = Duration.from_ms(Int.max_value())

type ClockTime = Duration where 0s <= it < longest_duration

// A context's dealings with one console. Its turn enters the trace with its first chunk.
type Visit { console: Size, turn: Turn, deadline: Duration, trace_index: Size? = none }

// What a context does next, once it's no longer busy.
type Phase =
  | acting
  | storing(Reservation, Text)
  | requesting(Size)
  | in_turn(Visit)
  | sending(Visit, Size)

// A job, or a console's background task.
type Runner {
  context: Context,            // Its urgency is that of its latest message.
  severity: Severity = :info,  // So is this.
  priority: Int,
  delay: Delay,
  actions: List<Action> = [],
  next_action: Size = 0,
  phase: Phase = :acting,
  busy_for: Duration = 0s,
  woke_at: Duration? = none,  // Its CPU's logging_time when it woke, or none while it's asleep.
  stretch: Size? = none,      // Its latest one's index on its CPU. A background task has none.
}

type Screen { output: Output, partial_line: List<u8> = [] }

// A panic first asks for each console, and gives other CPUs time to finish their chunks. Then it
// halts them, and seizes the consoles that it didn't get.
type Panic { id: Size, is_seizing: Bool = false }

type Machine {
  scenario: Scenario,
  log: KernelLog,
  cpus: List<Cpu>,
  runners: List<Runner>,           // The jobs come first, and then the background tasks.
  stretches: List<List<Stretch>>,  // Those of each CPU, in the order that they woke.
  screens: List<Screen>,
  alarms: Heap<(Duration, Size)> = Heap(),
  now: ClockTime = 0s,
  panicking: Panic? = none,
}

pub fn run(scenario: Scenario) -> Run {
  var machine = Machine.new(scenario)
  for id, job in scenario.jobs { machine.set_alarm(id, job.start) }
  loop {
    while machine.step_each_cpu() {}
    machine.pass_time(machine.time_to_next_event() else break)
  }

  machine.charge_ended_stretches()
  Run {
    consoles: List.filled_by(scenario.consoles.size, console => {
      Output {
        ..machine.screens[console].output,
        missed: machine.log.missed(console),
        skipped: machine.log.skipped(console),
        is_paused: machine.log.is_paused(console),
        has_backlog: machine.log.has_backlog(console),
      }
    }),
    delays: machine.runners[..scenario.jobs.size].map(runner => runner.delay),
    elapsed: machine.now,
    panicked: machine.panicking.map(state => scenario.jobs[state.id].name),
  }
}

fn Machine.new(scenario: Scenario) -> Machine {
  jobs = scenario.jobs.map(job => Runner {
    context: Context { cpu: job.cpu, urgency: urgency_of(job.kind) },
    priority: priority_of(job.kind),
    delay: Delay { name: job.name },
    actions: job.actions,
  })

  background_tasks = scenario.consoles.map(device => Runner {
    context: Context { cpu: device.background_cpu, urgency: :background },
    priority: background_priority,
    delay: Delay { name: "background" },
  })

  allowances = scenario.consoles.map(device => device.allowances)
  thresholds = scenario.consoles.map(device => device.threshold)
  Machine {
    scenario,
    log: KernelLog.new(scenario.capacity, scenario.record_size, allowances, thresholds),
    cpus: List.filled(scenario.cpus, Cpu.new()),
    runners: jobs + background_tasks,
    stretches: List.filled(scenario.cpus, List<Stretch>()),
    screens: scenario.consoles.map(device => Screen { output: Output { name: device.name } }),
  }
}

// Time and scheduling

fn Machine.set_alarm(edit self, id: Size, after: Duration) {
  @alarms.push((@now + after, id), (a, b) => a < b)
}

fn Machine.wake(edit self, id: Size) {
  edit runner = @runners[id]
  edit cpu = @cpus[runner.context.cpu]
  runner.woke_at = cpu.logging_time
  cpu.make_ready(id, runner.priority)
}

fn Machine.suspend(edit self, id: Size) {
  edit runner = @runners[id]
  runner.woke_at = none
  if runner.stretch is some(index) { @stretches[runner.context.cpu][index].end = @now }
  @cpus[runner.context.cpu].finish_running()
}

// Returns the context that the CPU is running, unless a panic has stopped it.
fn Machine.active(self, cpu: Size) -> Size? {
  id = try @cpus[cpu].running()
  state = @panicking else return id
  may_finish_chunk = not state.is_seizing and cpu != @runners[state.id].context.cpu
  if id == state.id or (may_finish_chunk and @is_mid_chunk(cpu)) { id } else { none }
}

// Lets each CPU take a step that needs no time to pass, and says whether any did.
fn Machine.step_each_cpu(edit self) -> Bool {
  while @alarms.peek() is some((time, id)) and time <= @now {
    @begin_stretch(id)
    @wake(id)
    @alarms.pop((a, b) => a < b)
  }

  var has_stepped = false
  for cpu in 0..@cpus.size {
    if @panicking is none { @cpus[cpu].dispatch(@is_mid_chunk(cpu)) }
    id = @active(cpu) else continue
    if @runners[id].busy_for == 0s and @step(id) { has_stepped = true }
  }

  has_stepped
}

fn Machine.is_mid_chunk(self, cpu: Size) -> Bool {
  @cpus[cpu].running() is some(id) and @runners[id].phase is :sending(_, _)
}

fn Machine.time_to_next_event(self) -> Duration? {
  var soonest = @alarms.peek().map(((time, _)) => time - @now)
  for cpu in 0..@cpus.size {
    runner = @runners[@active(cpu) else continue]
    span = if runner.phase is :in_turn(visit) { visit.deadline - @now } else { runner.busy_for }
    soonest = min(soonest else span, span)
  }

  soonest
}

fn Machine.pass_time(edit self, span: Duration) {
  @now = ClockTime.of(@now + span) else fail RunTooLong {}
  for cpu in 0..@cpus.size {
    id = @active(cpu) else continue
    edit runner = @runners[id]
    if runner.phase is not :in_turn(_) { runner.busy_for -= span }
    if runner.woke_at is none { continue }  // A panic has cut it short.
    match runner.phase {
      :acting => continue
      :storing(_, _) => runner.delay.storing += span
      :requesting(_) | :in_turn(_) => runner.delay.waiting += span
      :sending(_, _) => runner.delay.printing += span
    }

    @cpus[cpu].logging_time += span
  }
}

// Delays

fn Machine.begin_stretch(edit self, id: Size) {
  edit runner = @runners[id]
  edit stretches = @stretches[runner.context.cpu]
  runner.stretch = stretches.size
  stretches.push(Stretch { job: id, priority: runner.priority, start: @now })
}

fn Machine.begin_work(edit self, id: Size, span: Duration) {
  index = @runners[id].stretch else panic("only a job works")
  @stretches[@runners[id].context.cpu][index].work += span
  @enter(id, :acting, span)
}

// Charges each stretch for how much later it ended than it would have without logging.
fn Machine.charge_ended_stretches(edit self) {
  for stretches in @stretches {
    ideal_ends = ends_without_logging(stretches)
    for index, stretch in stretches {
      if stretch.end is some(end) { @runners[stretch.job].delay.charge(end - ideal_ends[index]) }
    }
  }
}

// A stretch that a panic stops has no end to compare, so it's charged for all of its CPU's logging
// since it woke.
fn Machine.cut_short(edit self, id: Size) {
  edit runner = @runners[id]
  woke_at = runner.woke_at.take() else return
  runner.delay.charge(@cpus[runner.context.cpu].logging_time - woke_at)
  runner.delay.is_cut_short = true
}

// What a context does

// Returns false if the context is waiting for a console.
fn Machine.step(edit self, id: Size) -> Bool {
  match @runners[id].phase {
    :acting => @begin_action(id)
    :storing(reservation, text) => @finish_record(id, reservation, text)
    :requesting(console) => @request_turn(id, console)
    :in_turn(visit) => return @begin_chunk(id, visit)
    :sending(visit, at) => @finish_byte(id, visit, at)
  }

  true
}

fn Machine.enter(edit self, id: Size, take phase: Phase, busy_for: Duration = 0s) {
  @runners[id].phase = phase
  @runners[id].busy_for = busy_for
}

fn Machine.begin_action(edit self, id: Size) {
  action = @runners[id].actions.get(@runners[id].next_action) else return @suspend(id)
  @runners[id].next_action += 1
  match action {
    :work(span) => @begin_work(id, span)
    :sleep(span) => {
      @suspend(id)
      @set_alarm(id, span)
    }
    :log(text) => @begin_record(id, urgency_of(@scenario.jobs[id].kind), text)
    :log_at(severity, text) =>
      @begin_record(id, urgency_of(@scenario.jobs[id].kind), text, severity)
    :emergency(text) => @begin_record(id, :emergency, text)
    :panic(text) => {
      @start_panic(id)
      @begin_record(id, :panic, text)
    }
    :pause(console) => @log.pause(console)
    :resume(console) => {
      @log.resume(console)
      @wake_background(console)
    }
  }
}

fn Machine.start_panic(edit self, id: Size) {
  _ = @log.start_panic(@runners[id].context.cpu) else panic("nothing else acts after a panic")
  @panicking = Panic { id }
  @alarms.clear()
  for other in 0..@runners.size {
    if other != id { @cut_short(other) }
  }
}

// Writes half of the text, so that whoever runs meanwhile meets a half-written record.
fn Machine.begin_record(
  edit self,
  id: Size,
  urgency: Urgency,
  text: Str,
  severity: Severity = :info,
) {
  @runners[id].context.urgency = urgency
  @runners[id].severity = severity
  reservation = @log.reserve(@runners[id].context, severity) catch :full {
    return @go_to_console(id, 0)  // Those that wanted it have a missed record to report.
  }

  @log.write(reservation, text.bytes[..text.size / 2])
  @enter(id, :storing(reservation, text), @scenario.store_time)
}

fn Machine.finish_record(edit self, id: Size, reservation: Reservation, text: Str) {
  @log.write(reservation, text.bytes[text.size / 2..])
  @log.commit(reservation)
  @go_to_console(id, 0)
}

// Sends a logger to the first console, from this one on, that wants its message.
fn Machine.go_to_console(edit self, id: Size, first: Size) {
  (context, severity) = (@runners[id].context, @runners[id].severity)
  var console = first
  while console < @screens.size and not @log.wants(console, context, severity) { console += 1 }
  @enter(id, :requesting(console))
}

fn Machine.request_turn(edit self, id: Size, console: Size) {
  if console == @screens.size { return @end_round(id) }
  context = @runners[id].context
  is_seizing = @panicking?.is_seizing == true
  granted = if is_seizing {
    @log.seize(console, context)
  } else {
    @log.request_turn(console, context)
  }

  turn = granted else return @end_visit(id, console)
  deadline = @now + @scenario.patience_of(context.urgency)
  @enter(id, :in_turn(Visit { console, turn, deadline }))
}

// Carries on after a logger has been to every console that wants its message.
fn Machine.end_round(edit self, id: Size) {
  edit state = @panicking else return @enter(id, :acting)
  if state.is_seizing { return @suspend(id) }
  state.is_seizing = true
  @go_to_console(id, 0)
}

fn Machine.begin_chunk(edit self, id: Size, visit: Visit) -> Bool {
  match @log.begin_chunk(visit.turn, @scenario.consoles[visit.console].chunk_size) {
    :send => {
      traced = Visit {
        ..visit,
        trace_index: visit.trace_index else { @trace_turn(id, visit.console) },
      }

      @enter(id, :sending(traced, 0), @scenario.consoles[visit.console].byte_time)
    }
    :wait if @now < visit.deadline => return false
    :wait | :over => {
      @log.leave(visit.turn)
      @end_visit(id, visit.console)
    }
  }

  true
}

// A turn that's taken while its owner isn't running never ends a chunk to learn of it, so the trace
// starts with that ending.
fn Machine.trace_turn(edit self, id: Size, console: Size) -> Size {
  runner = @runners[id]
  edit turns = @screens[console].output.turns
  (name, urgency) = (runner.delay.name, runner.context.urgency)
  turns.push(TurnTaken { time: @now, name, urgency, bytes: 0, ending: :taken_over })
  turns.size - 1
}

fn Machine.finish_byte(edit self, id: Size, visit: Visit, at: Size) {
  edit screen = @screens[visit.console]
  screen.receive(@log.chunk(visit.turn)[at], @now)
  edit trace = screen.output.turns[visit.trace_index else panic("a turn that sends is traced")]
  trace.bytes += 1
  if at + 1 < @log.chunk(visit.turn).size {
    return @enter(id, :sending(visit, at + 1), @scenario.consoles[visit.console].byte_time)
  }

  trace.ending = @log.end_chunk(visit.turn) else return @enter(id, :in_turn(visit))
  @end_visit(id, visit.console)
}

fn Screen.receive(edit self, byte: u8, time: Duration) {
  if byte != '\n' { return @partial_line.push(byte) }
  @output.lines.push(Line { time, text: @partial_line.utf8_lossy() })
  @partial_line.clear()
}

// A logger goes on to the next console, and a background task goes to the back of its CPU's queue.
fn Machine.end_visit(edit self, id: Size, console: Size) {
  if id == @background_of(console) { @suspend(id) } else { @go_to_console(id, console + 1) }
  @wake_background(console)
}

fn Machine.background_of(self, console: Size) -> Size { @scenario.jobs.size + console }

// Wakes the console's background task, if it's called for and is asleep.
fn Machine.wake_background(edit self, console: Size) {
  background = @background_of(console)
  if @log.needs_background(console) and @runners[background].woke_at is none {
    @enter(background, :requesting(console))
    @wake(background)
  }
}
