// Several contexts take their steps in a random order, through the public calls alone. Any of them
// may stall at any step, or give up its turn. The rules are checked against what the devices took.
import anylog { Allowances, Closed, Context, KernelLog, Reservation, Severity, Turn, Urgency }
import random { Rng }

const allowances = Allowances { background: 40, task: 11, interrupt: 3, emergency: 25 }
const limits = [40, 11, 3, 25, Int.max_value()]  // These are in order of urgency.
const restart_notice = "\n** cut off by a panic, printing again **\n"
const console_count = 2
const marks = ["/D", "", "/W", "/E"]  // These are in order of severity.

type Printer {
  turn: Turn,
  console: Size,
  sent: Int = 0,
  is_sending: Bool = false,
  chunk_start: Size = 0,  // How much its device had taken before its latest chunk.
  has_met_pause: Bool = false,
}

data Message { urgency: Urgency, severity: Severity, text: Text }
type Thresholds = [Severity; console_count]
type Actor { context: Context, draft: (Reservation, Message)? = none, printer: Printer? = none }

type World {
  log: KernelLog,
  actors: List<Actor>,
  devices: List<List<u8>> = List.filled(console_count, List<u8>()),
  thresholds: Thresholds,
  committed: List<Message> = [],
  attempts: List<Message> = [],
  cut_off: Set<Size> = Set(),  // The consoles that were seized in the middle of a chunk.
  paused: Set<Size> = Set(),
}

fn World.new(capacity: Size, thresholds: Thresholds) -> World {
  var actors = List<Actor>()
  for cpu in 0..3 {
    for urgency in [Urgency.background, :task, :task, :interrupt, :emergency] {
      actors.push(Actor { context: Context { cpu, urgency } })
    }
  }

  log = KernelLog.new(capacity, 32, List.filled(console_count, allowances), thresholds)
  World { log, actors, thresholds }
}

fn World.is_wanted(self, console: Size, message: Message) -> Bool {
  message.urgency is :emergency | :panic or Int(message.severity) >= Int(@thresholds[console])
}

fn World.step_writer(edit self, who: Int, abandons: Bool, severity: Severity = :info) {
  edit actor = @actors[who]
  if actor.draft.take() is some((reservation, draft)) {
    if abandons { return @log.abandon(reservation) }
    @log.write(reservation, " whole")
    expect @log.commit(reservation) == @committed.size
    @committed.push(Message { ..draft, text: "{draft.text} whole" })
    return
  }

  message = Message { urgency: actor.context.urgency, severity, text: "m{@attempts.size}" }
  @attempts.push(message)
  reservation = @log.reserve(actor.context, severity) catch :full { return }
  @log.write(reservation, message.text)
  actor.draft = (reservation, message)
}

// Finds the owner by asking a copy of the log who would be allowed to send.
fn World.owner(self, console: Size) -> Int? {
  owners = List.filled_by(@actors.size, who => who).filter(who => {
    printer = @actors[who].printer else return false
    if printer.console != console { return false }
    var probe = copy @log
    printer.is_sending or probe.begin_chunk(printer.turn, 1) is :send
  })

  expect owners.size <= 1
  owners.first().map(who => who)
}

fn World.request(edit self, who: Int, console: Size) {
  context = @actors[who].context
  before = @owner(console)
  turn = @log.request_turn(console, context)
  @actors[who].printer = turn.map(granted => Printer { turn: granted, console })

  if @paused.has(console) and context.urgency != :panic {
    expect turn is none and @owner(console) == before
    return
  }

  holder = before else {
    expect (@owner(console) == who) == @log.has_backlog(console)
    return
  }

  owner = @actors[holder]
  is_safe = owner.printer?.is_sending == false
  takes_over = is_safe and Int(context.urgency) > Int(owner.context.urgency)
  expect @owner(console) == if takes_over { who } else { holder }
  if not takes_over and context.cpu == owner.context.cpu { expect turn is none }
}

fn World.step_printer(edit self, who: Int, max_size: Size, leaves: Bool) {
  edit actor = @actors[who]
  edit printer = actor.printer else return
  if printer.is_sending {
    printer.is_sending = false
    ending = @log.end_chunk(printer.turn)
    if ending is not none { expect @log.begin_chunk(printer.turn, 1) is :over }
    if printer.has_met_pause {
      expect ending == if @log.has_backlog(printer.console) { :taken_over } else { :caught_up }
    }

    return
  }

  if leaves { @log.leave(printer.turn) }
  step = @log.begin_chunk(printer.turn, max_size)
  if printer.has_met_pause { expect step is :over }
  match step {
    :wait => {}
    :over => actor.printer = none
    :send => {
      chunk = @log.chunk(printer.turn)
      printer.chunk_start = @devices[printer.console].size
      @devices[printer.console].extend(chunk)
      printer.sent += chunk.size
      printer.is_sending = true
      expect 1 <= chunk.size <= max_size and printer.sent <= limits[Int(actor.context.urgency)]
    }
  }
}

// The device takes none of a chunk that's given up. The actor may still try to use its old turn.
fn World.give_up(edit self, who: Int) {
  edit printer = @actors[who].printer else return
  @log.give_up(printer.turn)
  if replace(edit printer.is_sending, false) {
    @devices[printer.console].truncate(printer.chunk_start)
  }

  expect @log.begin_chunk(printer.turn, 1) is :over
}

fn World.pause(edit self, console: Size) {
  @log.pause(console)
  @paused.add(console)
  for edit actor in @actors {
    edit printer = actor.printer else continue
    if printer.console == console and actor.context.urgency != :panic {
      printer.has_met_pause = true
    }
  }
}

fn World.resume(edit self, console: Size) {
  @log.resume(console)
  _ = @paused.swap_remove(console)
}

// It mostly resumes, so that the consoles still get a lot printed.
fn World.pause_or_resume(edit self, edit rng: Rng) {
  console = rng.below(console_count)
  if rng.below(3) == 0 { @pause(console) } else { @resume(console) }
}

fn World.is_sending(self, console: Size) -> Bool {
  @actors.any(actor => {
    actor.printer is some(printer) and printer.console == console and printer.is_sending
  })
}

fn World.shuffle(edit self, seed: u64, steps: Int) {
  var rng = random.new(seed)
  writing_odds = 2 + rng.below(20)
  pausing_percent = [0, 0, 3, 20][rng.below(4)]
  failing_percent = [0, 0, 5, 30][rng.below(4)]
  for step in 0..steps {
    if rng.below(100) < pausing_percent { @pause_or_resume(edit rng) }
    who = rng.below(@actors.size)
    if rng.below(writing_odds) == 0 {
      @step_writer(who, abandons: rng.below(8) == 0, severity: Severity.all[rng.below(4)])
    } else if @actors[who].printer is none {
      @request(who, rng.below(console_count))
    } else if rng.below(100) < failing_percent {
      @give_up(who)
    } else {
      @step_printer(who, 1 + rng.below(12), rng.below(8) == 0)
    }

    console = step % console_count
    is_paused = @paused.has(console)
    expect @log.is_paused(console) == is_paused
    expect @log.is_quiet(console) == (is_paused and not @is_sending(console))

    // No line is forgotten: unless a backlog is paused or has an owner, it calls for the
    // background.
    expect @log.needs_background(console)
      == (@log.has_backlog(console) and not is_paused and @owner(console) is none)
  }
}

// Every line is a whole record that the console wants, or a report. Together they account for every
// attempt to log one, and the other attempts were skipped.
fn World.expect_exact_output(self, console: Size, output: Str) {
  var next = 0, printed = 0, missed = 0, passed = 0
  expect output.is_empty() or output.ends_with("\n")
  for line in output.lines() {
    words = line.words().list()
    if words[0] == "**" {
      count = words[2].to_int() else panic("a report has a count")
      missed += count
      expect count > 0 and words[4] == "{missed}"
    } else {
      sequence = words[0][1..].cut('/').0.to_int() else panic("a record has a number")
      message = @committed[sequence]
      expect sequence >= next and line == "#{sequence}{marks[Int(message.severity)]} {message.text}"
      expect @is_wanted(console, message)

      // A gap is reported before the record after it.
      passed += @committed[next..sequence].count(other => @is_wanted(console, other))
      expect missed >= passed
      next = sequence + 1
      printed += 1
    }
  }

  wanted = @attempts.count(message => @is_wanted(console, message))
  expect printed + missed == wanted and missed == @log.missed(console)
  expect printed == @log.printed(console) and @log.skipped(console) == @attempts.size - wanted
}

type Capacity = Int where 1 <= it <= 24

test "the rules hold however the contexts are interleaved" (
  seed: u64,
  capacity: Capacity,
  thresholds: Thresholds,
) {
  var world = World.new(capacity, thresholds)
  world.shuffle(seed, 600)

  for who in 0..world.actors.size {
    if world.actors[who].draft is not none { world.step_writer(who, abandons: false) }
    while world.actors[who].printer is not none { world.step_printer(who, 1, true) }
  }

  for console in 0..console_count {
    world.resume(console)
    while world.log.needs_background(console) {
      world.log.print(console, Context { cpu: 0, urgency: :background }, bytes => {
        world.devices[console].extend(bytes)
      })
    }

    world.expect_exact_output(console, world.devices[console].utf8_lossy())
  }
}

test "print sends what a turn taken step by step would" (
  seed: u64,
  capacity: Capacity,
  thresholds: Thresholds,
  steps: u8,
) {
  var world = World.new(capacity, thresholds)
  world.shuffle(seed, steps)

  for actor in world.actors {
    for console in 0..console_count {
      var stepped = copy world.log, expected = List<u8>()
      if stepped.request_turn(console, actor.context) is some(turn) {
        while stepped.begin_chunk(turn, 3) is :send {
          expected.extend(stepped.chunk(turn))
          stepped.end_chunk(turn)
        }
      }

      var printed = copy world.log, sent = List<u8>()
      printed.print(console, actor.context, bytes => sent.extend(bytes))
      expect sent == expected
    }
  }
}

// Drops the part of a line that went out before a panic printed all of it again.
fn without_repeats(output: Str) -> Text {
  (before, repeated) = output.cut_text(restart_notice)
  after = repeated else return before
  for start in 0..before.size {
    is_line_start = start == 0 or before[start - 1] == '\n'
    if is_line_start and after.starts_with(before[start..]) { return before[..start] + after }
  }

  panic("the line that was cut off wasn't printed again")
}

test "a panic at any moment reaches every console" (
  seed: u64,
  capacity: Capacity,
  thresholds: Thresholds,
  steps: u8,
) {
  var world = World.new(capacity, thresholds)
  world.shuffle(seed, steps)

  panicker = world.start_panic(0)
  context = world.actors[panicker].context

  for console in 0..console_count {
    turn = world.log.seize(console, context) else panic("the panic has a line to print")
    while world.log.begin_chunk(turn, 7) is :send {
      world.devices[console].extend(world.log.chunk(turn))
      world.log.end_chunk(turn)
    }

    output = without_repeats(world.devices[console].utf8_lossy())
    expect output.ends_with(" halt\n")
    world.expect_exact_output(console, output)
  }
}

// Returns the actor that the panic runs as.
fn World.start_panic(edit self, cpu: Size) -> Int {
  context = @log.start_panic(cpu) else panic("this is the first panic")
  @log.append(context, "halt")
  message = Message { urgency: :panic, severity: :info, text: "halt" }
  @attempts.push(message)
  @committed.push(message)
  @actors.push(Actor { context })
  @actors.size - 1
}

// A context that the panic hasn't stopped tries everything, and can only finish its chunk.
fn World.step_shut_out(edit self, who: Int) {
  edit actor = @actors[who]
  if actor.draft is some((reservation, _)) {
    expect @log.write(reservation, " late") fails Closed {}
    expect @log.commit(reservation) fails Closed {}
    expect @log.abandon(reservation) fails Closed {}
  }

  expect @log.append(actor.context, "late") fails :panicking
  for console in 0..console_count { expect @log.request_turn(console, actor.context) is none }

  edit printer = actor.printer else return
  if printer.is_sending { expect @log.end_chunk(printer.turn) is not none }
  printer.is_sending = false
  expect @log.begin_chunk(printer.turn, 1) is :over
}

fn World.seize(edit self, who: Int, console: Size) {
  turn = @log.seize(console, @actors[who].context) else return
  for edit actor in @actors {
    edit printer = actor.printer else continue
    if printer.console == console and printer.is_sending {
      @cut_off.add(console)
      printer.is_sending = false
      expect @log.end_chunk(printer.turn) == :taken_over
    }
  }

  @actors[who].printer = Printer { turn, console }
}

test "a panic gets through while the others go on trying" (
  seed: u64,
  capacity: Capacity,
  thresholds: Thresholds,
  steps: u8,
) {
  var world = World.new(capacity, thresholds), rng = random.new(~seed)
  world.shuffle(seed, steps)

  panicker = world.start_panic(rng.below(3))
  for _ in 0..rng.below(120) {
    if rng.below(8) == 0 { world.pause_or_resume(edit rng) }
    if rng.below(8) == 0 { world.give_up(rng.below(panicker)) }
    if rng.below(16) == 0 { world.give_up(panicker) }
    if rng.below(3) > 0 {
      world.step_shut_out(rng.below(panicker))
    } else if world.actors[panicker].printer is not none {
      world.step_printer(panicker, 1 + rng.below(12), rng.below(8) == 0)
    } else if rng.below(4) > 0 {
      world.request(panicker, rng.below(console_count))
    } else {
      world.seize(panicker, rng.below(console_count))
    }
  }

  // The panic may still be waiting for a console, or own it at a safe point, when it seizes it.
  if world.actors[panicker].printer?.is_sending == true { world.step_printer(panicker, 1, false) }
  for console in 0..console_count {
    world.actors[panicker].printer = none
    world.seize(panicker, console)
    while world.actors[panicker].printer is not none { world.step_printer(panicker, 7, false) }

    output = world.devices[console].utf8_lossy()
    expect output.count(restart_notice) == if world.cut_off.has(console) { 1 } else { 0 }
    expect output.ends_with(" halt\n")
    world.expect_exact_output(console, without_repeats(output))
  }
}
