// Runs a scenario against the real log, jumping from one event to the next.
import ../anylog { Context, KernelLog, Reservation, Severity, Turn, Urgency }
import ./cpu { Cpu, background_priority, priority_of }
import ./ledger { Activity, Ledger }
import ./outcome { Line, Output, Run, TurnTaken }
import ./scenario { Action, RunTooLong, Scenario, urgency_of }

// A sum of Durations stops at this one, so a clock that got there would stand still.
const longest_duration = Duration.from_ms(Int.max_value())

type ClockTime = Duration where 0s <= it < longest_duration

// A context's dealings with one console. Its turn enters the trace with its first chunk.
type Visit { console: Size, turn: Turn, deadline: Duration, trace_index: Size? = none }

// What a context does next, once it's no longer busy. After storing a message, a logger makes a
// round of the consoles that want it. The end of the round is a step of its own, as a request is,
// so other contexts that are due at that moment get to run first.
type Phase =
  | acting
  | storing(Reservation, Text)
  | requesting(Size)  // This holds the console.
  | in_turn(Visit)
  | sending(Visit, Size)  // This holds the index of the chunk's byte that's going out.
  | ending_round

// Returns how time in this phase is spent on logging, or none if it's the job's own work.
fn Phase.activity(self) -> Activity? {
  match self {
    :acting => none
    :storing(_, _) => :storing
    :requesting(_) | :in_turn(_) | :ending_round => :waiting
    :sending(_, _) => :printing
  }
}

// A job, or a console's background task.
type Runner {
  name: Text,
  context: Context,            // Its urgency is that of its latest message.
  severity: Severity = :info,  // So is this.
  priority: Int,
  actions: List<Action> = [],
  next_action: Size = 0,
  phase: Phase = :acting,
  busy_for: Duration = 0s,
  is_awake: Bool = false,
}

type Screen { output: Output, partial_line: List<u8> = [] }

// A panic first asks for each console, and gives other CPUs time to finish their chunks. Then it
// halts them, and seizes the consoles that it didn't get.
type Panic { id: Size, is_seizing: Bool = false }

type Machine {
  scenario: Scenario,
  log: KernelLog,
  cpus: List<Cpu>,
  runners: List<Runner>,  // The jobs come first, and then the background tasks.
  ledger: Ledger,
  screens: List<Screen>,
  alarms: Heap<(Duration, Size)> = Heap(),
  now: ClockTime = 0s,
  panicking: Panic? = none,
}

pub fn run(scenario: Scenario) -> Run {
  var machine = Machine.new(scenario)
  for id, job in scenario.jobs { machine.set_alarm(id, job.start) }
  loop {
    while machine.step_each_cpu() {}
    machine.pass_time(machine.time_to_next_event() else break)
  }

  Run {
    consoles: List.filled_by(scenario.consoles.size, console => {
      Output {
        ..machine.screens[console].output,
        missed: machine.log.missed(console),
        skipped: machine.log.skipped(console),
        is_paused: machine.log.is_paused(console),
        has_backlog: machine.log.has_backlog(console),
      }
    }),
    delays: machine.ledger.delays(),
    elapsed: machine.now,
    panicked: machine.panicking.map(state => scenario.jobs[state.id].name),
  }
}

fn Machine.new(scenario: Scenario) -> Machine {
  jobs = scenario.jobs.map(job => Runner {
    name: job.name,
    context: Context { cpu: job.cpu, urgency: urgency_of(job.kind) },
    priority: priority_of(job.kind),
    actions: job.actions,
  })

  background_tasks = scenario.consoles.map(device => Runner {
    name: "background",
    context: Context { cpu: device.background_cpu, urgency: :background },
    priority: background_priority,
  })

  allowances = scenario.consoles.map(device => device.allowances)
  thresholds = scenario.consoles.map(device => device.threshold)
  Machine {
    scenario,
    log: KernelLog.new(scenario.capacity, scenario.record_size, allowances, thresholds),
    cpus: List.filled(scenario.cpus, Cpu.new()),
    runners: jobs + background_tasks,
    ledger: Ledger.new(scenario),
    screens: scenario.consoles.map(device => Screen { output: Output { name: device.name } }),
  }
}

fn Machine.is_job(self, id: Size) -> Bool { id < @scenario.jobs.size }

fn Machine.background_of(self, console: Size) -> Size { @scenario.jobs.size + console }

// Time and scheduling

fn Machine.set_alarm(edit self, id: Size, after: Duration) {
  @alarms.push((@now + after, id), (a, b) => a < b)
}

fn Machine.wake(edit self, id: Size) {
  edit runner = @runners[id]
  runner.is_awake = true
  @cpus[runner.context.cpu].make_ready(id, runner.priority)
  if @is_job(id) { @ledger.begin_stretch(id, @now) }
}

fn Machine.suspend(edit self, id: Size) {
  edit runner = @runners[id]
  runner.is_awake = false
  @cpus[runner.context.cpu].finish_running()
  if @is_job(id) { @ledger.end_stretch(id, @now) }
}

// Returns the context that the CPU is running, unless a panic has stopped it.
fn Machine.active(self, cpu: Size) -> Size? {
  id = try @cpus[cpu].running()
  state = @panicking else return id
  may_finish_chunk = not state.is_seizing and cpu != @runners[state.id].context.cpu
  if id == state.id or (may_finish_chunk and @is_mid_chunk(cpu)) { id } else { none }
}

// Lets each CPU take a step that needs no time to pass, and says whether any did.
fn Machine.step_each_cpu(edit self) -> Bool {
  while @alarms.peek() is some((time, id)) and time <= @now {
    @wake(id)
    @alarms.pop((a, b) => a < b)
  }

  var has_stepped = false
  for cpu in 0..@cpus.size {
    if @panicking is none { @cpus[cpu].dispatch(@is_mid_chunk(cpu)) }
    id = @active(cpu) else continue
    if @runners[id].busy_for == 0s and @step(id) { has_stepped = true }
  }

  has_stepped
}

fn Machine.is_mid_chunk(self, cpu: Size) -> Bool {
  @cpus[cpu].running() is some(id) and @runners[id].phase is :sending(_, _)
}

fn Machine.time_to_next_event(self) -> Duration? {
  var soonest = @alarms.peek().map(((time, _)) => time - @now)
  for cpu in 0..@cpus.size {
    runner = @runners[@active(cpu) else continue]
    span = if runner.phase is :in_turn(visit) { visit.deadline - @now } else { runner.busy_for }
    soonest = min(soonest else span, span)
  }

  soonest
}

fn Machine.pass_time(edit self, span: Duration) {
  @now = ClockTime.of(@now + span) else fail RunTooLong {}
  for cpu in 0..@cpus.size {
    id = @active(cpu) else continue
    edit runner = @runners[id]
    if runner.phase is not :in_turn(_) { runner.busy_for -= span }
    activity = runner.phase.activity() else continue
    @ledger.add_cpu_logging(cpu, span)
    if @is_job(id) { @ledger.add_job_logging(id, activity, span) }
  }
}

// What a context does

// Returns false if the context is waiting for a console.
fn Machine.step(edit self, id: Size) -> Bool {
  match @runners[id].phase {
    :acting => @begin_action(id)
    :storing(reservation, text) => @finish_record(id, reservation, text)
    :requesting(console) => @request_turn(id, console)
    :in_turn(visit) => return @begin_chunk(id, visit)
    :sending(visit, at) => @finish_byte(id, visit, at)
    :ending_round => @end_round(id)
  }

  true
}

fn Machine.enter(edit self, id: Size, take phase: Phase, busy_for: Duration = 0s) {
  @runners[id].phase = phase
  @runners[id].busy_for = busy_for
}

fn Machine.begin_action(edit self, id: Size) {
  action = @runners[id].actions.get(@runners[id].next_action) else return @suspend(id)
  @runners[id].next_action += 1
  match action {
    :work(span) => {
      @ledger.add_work(id, span)
      @enter(id, :acting, span)
    }
    :sleep(span) => {
      @suspend(id)
      @set_alarm(id, span)
    }
    :log(text) => @begin_record(id, urgency_of(@scenario.jobs[id].kind), text)
    :log_at(severity, text) =>
      @begin_record(id, urgency_of(@scenario.jobs[id].kind), text, severity)
    :emergency(text) => @begin_record(id, :emergency, text)
    :panic(text) => {
      @start_panic(id)
      @begin_record(id, :panic, text)
    }
    :pause(console) => @log.pause(console)
    :resume(console) => {
      @log.resume(console)
      @wake_background(console)
    }
  }
}

fn Machine.start_panic(edit self, id: Size) {
  _ = @log.start_panic(@runners[id].context.cpu) else panic("nothing else acts after a panic")
  @panicking = Panic { id }
  @alarms.clear()
  @ledger.cut_others_short(id)
}

// Writes half of the text, so that whoever runs meanwhile meets a half-written record.
fn Machine.begin_record(
  edit self,
  id: Size,
  urgency: Urgency,
  text: Str,
  severity: Severity = :info,
) {
  @runners[id].context.urgency = urgency
  @runners[id].severity = severity
  reservation = @log.reserve(@runners[id].context, severity) catch :full {
    return @go_to_console(id, 0)  // Those that wanted it have a missed record to report.
  }

  @log.write(reservation, text.bytes[..text.size / 2])
  @enter(id, :storing(reservation, text), @scenario.store_time)
}

fn Machine.finish_record(edit self, id: Size, reservation: Reservation, text: Str) {
  @log.write(reservation, text.bytes[text.size / 2..])
  @log.commit(reservation)
  @go_to_console(id, 0)
}

// Sends a logger to the first console, from this one on, that wants its message. If there's none,
// its round is over.
fn Machine.go_to_console(edit self, id: Size, first: Size) {
  (context, severity) = (@runners[id].context, @runners[id].severity)
  for console in first..@screens.size {
    if @log.wants(console, context, severity) { return @enter(id, :requesting(console)) }
  }

  @enter(id, :ending_round)
}

fn Machine.request_turn(edit self, id: Size, console: Size) {
  context = @runners[id].context
  is_seizing = @panicking?.is_seizing == true
  granted = if is_seizing {
    @log.seize(console, context)
  } else {
    @log.request_turn(console, context)
  }

  turn = granted else return @end_visit(id, console)
  deadline = @now + @scenario.patience_of(context.urgency)
  @enter(id, :in_turn(Visit { console, turn, deadline }))
}

// A logger goes on to its next action. A panic makes a second round, to seize the consoles that it
// didn't get, and that ends the run.
fn Machine.end_round(edit self, id: Size) {
  edit state = @panicking else return @enter(id, :acting)
  if state.is_seizing { return @suspend(id) }
  state.is_seizing = true
  @go_to_console(id, 0)
}

fn Machine.begin_chunk(edit self, id: Size, visit: Visit) -> Bool {
  match @log.begin_chunk(visit.turn, @scenario.consoles[visit.console].chunk_size) {
    :send => {
      traced = Visit {
        ..visit,
        trace_index: visit.trace_index else { @trace_turn(id, visit.console) },
      }

      @enter(id, :sending(traced, 0), @scenario.consoles[visit.console].byte_time)
    }
    :wait if @now < visit.deadline => return false
    :wait | :over => {
      @log.leave(visit.turn)
      @end_visit(id, visit.console)
    }
  }

  true
}

// A turn that's taken while its owner isn't running never ends a chunk to learn of it, so the trace
// starts with that ending.
fn Machine.trace_turn(edit self, id: Size, console: Size) -> Size {
  runner = @runners[id]
  edit turns = @screens[console].output.turns
  (name, urgency) = (runner.name, runner.context.urgency)
  turns.push(TurnTaken { time: @now, name, urgency, bytes: 0, ending: :taken_over })
  turns.size - 1
}

fn Machine.finish_byte(edit self, id: Size, visit: Visit, at: Size) {
  edit screen = @screens[visit.console]
  screen.receive(@log.chunk(visit.turn)[at], @now)
  edit trace = screen.output.turns[visit.trace_index else panic("a turn that sends is traced")]
  trace.bytes += 1
  if at + 1 < @log.chunk(visit.turn).size {
    return @enter(id, :sending(visit, at + 1), @scenario.consoles[visit.console].byte_time)
  }

  trace.ending = @log.end_chunk(visit.turn) else return @enter(id, :in_turn(visit))
  @end_visit(id, visit.console)
}

fn Screen.receive(edit self, byte: u8, time: Duration) {
  if byte != '\n' { return @partial_line.push(byte) }
  @output.lines.push(Line { time, text: @partial_line.utf8_lossy() })
  @partial_line.clear()
}

// A logger goes on to the next console, and a background task goes to the back of its CPU's queue.
fn Machine.end_visit(edit self, id: Size, console: Size) {
  if id == @background_of(console) { @suspend(id) } else { @go_to_console(id, console + 1) }
  @wake_background(console)
}

// Wakes the console's background task, if it's called for and is asleep.
fn Machine.wake_background(edit self, console: Size) {
  background = @background_of(console)
  if @log.needs_background(console) and not @runners[background].is_awake {
    @enter(background, :requesting(console))
    @wake(background)
  }
}
