// Laws about several calls. This file is only here for its proofs, and users can't import it.
import ./anylog { Allowances, Context, KernelLog, Reservation, Severity, Turn }
import ./core/cursor { ends_with }
import ./core/line { record_line }
import ./core/ticket { take_ticket }

// There's a case for each step that changes a log.
pub type Event =
  | reserve(Context, Severity)
  | write(Reservation, List<u8>)
  | commit(Reservation)
  | abandon(Reservation)
  | append(Context, List<u8>, Severity)
  | request(Size, Context)
  | begin_chunk(Turn, Size)
  | end_chunk(Turn)
  | leave(Turn)
  | give_up(Turn)
  | pause(Size)
  | resume(Size)
  | panic(Size)
  | seize(Size, Context)

// Applies an event, and returns how many bytes it gave the watched turn to send.
fn apply(edit log: KernelLog, event: Event, watched: Turn) -> Size {
  claim if (old log).has_issued(watched) {
    log.has_issued(watched)
      and log.bytes_left(watched) + result <= (old log).bytes_left(watched)
      and if (old log).is_dismissed(watched) { log.is_dismissed(watched) and result == 0 }
  }

  claim if (old log).is_panicking() { log.is_panicking() }
  claim never allocates
  claim terminates

  match event {
    :reserve(context, severity) => _ = log.reserve(context, severity) catch _ { return 0 }
    :write(reservation, text) => log.write(reservation, text) catch _ {}
    :commit(reservation) => _ = log.commit(reservation) catch _ { return 0 }
    :abandon(reservation) => log.abandon(reservation) catch _ {}
    :append(context, text, severity) => {
      _ = log.append(context, text, severity) catch _ { return 0 }
    }
    :request(console, context) => _ = log.request_turn(console, context)
    :begin_chunk(turn, max_size) => {
      if log.begin_chunk(turn, max_size) == :send and turn == watched {
        return log.chunk(turn).size
      }
    }
    :end_chunk(turn) => _ = log.end_chunk(turn)
    :leave(turn) => log.leave(turn)
    :give_up(turn) => log.give_up(turn)
    :pause(console) => log.pause(console)
    :resume(console) => log.resume(console)
    :panic(cpu) => _ = log.start_panic(cpu)
    :seize(console, context) => _ = log.seize(console, context)
  }

  0
}

// This doesn't call is_valid_context, or a slip there would excuse the very calls that it stopped.
spec fn is_genuine(log: KernelLog, context: Context) -> Bool {
  context.urgency != :panic or log.has_panicked_on(context.cpu)
}

// What a caller has to get right. Any reservation will do, and so will a turn that's long over.
spec fn is_valid(log: KernelLog, event: Event) -> Bool {
  match event {
    :write(_, _) | :commit(_) | :abandon(_) | :panic(_) => true
    :reserve(context, _) | :append(context, _, _) => is_genuine(log, context)
    :request(console, context) => console < log.console_count() and is_genuine(log, context)
    :begin_chunk(turn, size) => log.has_issued(turn) and not log.is_sending(turn) and size >= 1
    :end_chunk(turn) | :give_up(turn) => log.has_issued(turn)
    :leave(turn) => log.has_issued(turn) and not log.is_sending(turn)
    :pause(console) | :resume(console) => console < log.console_count()
    :seize(console, context) => {
      console < log.console_count() and context.urgency == :panic and is_genuine(log, context)
    }
  }
}

// Whatever state the log is in, even a panic, a valid step can't itself stop the program.
pub fn valid_step_returns(edit log: KernelLog, event: Event, watched: Turn) {
  proved require is_valid(log, event)
  claim never panics except [take_ticket]

  _ = apply(edit log, event, watched)
}

// Whatever anybody does after a turn is granted, it's never given more than its allowance to send.
pub fn bytes_in_one_turn(
  edit log: KernelLog,
  console: Size,
  context: Context,
  events: [Event],
) -> Int {
  require console < log.console_count()
  spec allowances = (old log).allowances(console)

  claim match context.urgency {
    :background => result <= allowances.background
    :task => result <= allowances.task
    :interrupt => result <= allowances.interrupt
    :emergency => result <= allowances.emergency
    :panic => (old log).is_panicking()
  }

  turn = log.request_turn(console, context) else return 0
  var total = 0
  for event in events {
    invariant log.has_issued(turn)
      and total + log.bytes_left(turn) <= allowances.of(context.urgency)

    total += apply(edit log, event, turn)
  }

  total
}

// Whatever anybody does once a panic has begun, no earlier turn begins another chunk, and no other
// context gets a new turn. This holds for the turns of an outer panic too.
pub fn panic_shuts_others_out(
  edit log: KernelLog,
  cpu: Size,
  earlier: Turn,
  events: [Event],
  console: Size,
  other: Context,
) -> Bool {
  require console < log.console_count(), other.urgency != :panic
  proved require log.has_issued(earlier)
  claim result

  if log.start_panic(cpu) is none { return true }
  for event in events {
    invariant log.is_panicking() and log.has_issued(earlier) and log.is_dismissed(earlier)

    if apply(edit log, event, earlier) > 0 { return false }
  }

  log.request_turn(console, other) is none
}

// Whatever anybody does after a pause, even resuming the console, no earlier turn there begins
// another chunk.
pub fn pause_ends_turns(
  edit log: KernelLog,
  console: Size,
  earlier: Turn,
  events: [Event],
) -> Bool {
  require console < log.console_count(), not log.is_panicking()
  proved require log.has_issued(earlier), earlier.is_on(console)
  claim result

  log.pause(console)
  for event in events {
    invariant log.has_issued(earlier) and log.is_dismissed(earlier)

    if apply(edit log, event, earlier) > 0 { return false }
  }

  true
}

// Whatever state the log is in, a device error loses no byte and doesn't leave its console stuck.
pub fn failed_chunk_is_kept(edit log: KernelLog, console: Size, turn: Turn) {
  proved require log.has_issued(turn), turn.is_on(console), log.is_sending(turn)
  claim never panics
  claim log.backlog(console) == old log.backlog(console)
  claim (old log).chunk(turn).is_prefix_of(log.backlog(console))

  // A download can begin, or somebody else can print at once, or a panic can ask for the console.
  claim log.is_quiet(console) == log.is_paused(console)
  claim if log.owner(console) is some(next) {
    next != turn and log.prints_alone(next) and not log.is_sending(next)
  } else {
    log.needs_background(console) or log.is_paused(console) or log.is_panicking()
  }

  log.give_up(turn)
}

// No line is forgotten: whatever state the log is in, the background task's loop comes to an end,
// and then the console has caught up, or has an owner, or is paused, or is left to a panic.
pub fn background_catches_up(edit log: KernelLog, console: Size, cpu: Size) {
  require console < log.console_count()
  claim terminates
  claim never allocates
  claim never panics except [take_ticket]
  claim if (old log).is_free(console)
      and not (old log).is_panicking()
      and not (old log).is_paused(console) {
    log.backlog(console) == []
  }

  while log.needs_background(console) {
    decreases log.backlog(console).size

    log.print(console, Context { cpu, urgency: :background }, _ => {})
  }
}

// A panic's message reaches every console. Whatever the others were in the middle of, it stores
// its message and prints to an end, and the last thing that the device is given is that message.
// That goes for a paused console, and for a panic inside a panic too.
pub fn panic_is_printed(
  edit log: KernelLog,
  cpu: Size,
  text: [u8],
  severity: Severity,
  console: Size,
  max_size: Size,
) -> ProofOnly<Bool> {
  require console < log.console_count(), max_size >= 1
  proved require not log.is_panicking() or log.has_panicked_on(cpu)
  claim terminates
  claim never panics except [take_ticket]
  claim result

  context = log.start_panic(cpu) else return proof_only(false)
  sequence = log.append(context, text, severity) catch _ { return proof_only(false) }
  spec message = if text.size <= log.record_size() {
    record_line(sequence, severity, text, false)
  } else {
    log.line(sequence)
  }

  turn = log.seize(console, context) else return proof_only(false)
  spec backlog = log.backlog(console)
  prove ends_with(backlog, message)
  spec var sent = List<u8>()
  while log.begin_chunk(turn, max_size) is :send {
    invariant log.has_issued(turn) and not log.is_sending(turn)
    invariant sent + log.backlog(console) == backlog
    invariant log.backlog(console) == []
      or sent.size >= 1 << 56
      or (log.prints_alone(turn) and sent.size + log.bytes_left(turn) >= 1 << 56)
    decreases log.backlog(console).size

    spec sent += log.chunk(turn)
    log.end_chunk(turn)
  }

  // Even a panic's turn ends after 2^56 bytes, which no console could ever print.
  proof_only(sent != [] and (ends_with(sent, message) or sent.size >= 1 << 56))
}
