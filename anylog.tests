// Examples of the log's calls, by subject. The tests that take random steps are in tests/.

const task = Context { cpu: 0, urgency: :task }
const interrupt = Context { cpu: 0, urgency: :interrupt }
const background = Context { cpu: 0, urgency: :background }

const port = 0
const recorder = 1

// Logs to start from

fn port_with_hello() -> KernelLog {
  var log = KernelLog.new(8, 32, [Allowances {}])
  log.append(task, "hello")
  log
}

fn port_and_recorder(capacity: Size) -> KernelLog {
  KernelLog.new(capacity, 32, [Allowances {}, Allowances {}], thresholds: [:warning])
}

// Each CPU has an interrupt that owns the console with its number, and is in the middle of a chunk.
fn busy_consoles(count: Size) -> KernelLog {
  var log = KernelLog.new(4, 32, List.filled(count, Allowances {}))
  log.append(task, "line")
  for n in 0..count {
    _ = log.start_sending(log.turn(n, :interrupt, console: n), 1)
  }

  log
}

// Steps that many tests take

fn KernelLog.output(edit self, context: Context, console: Size = 0) -> Text {
  var out = List<u8>()
  @print(console, context, bytes => out.extend(bytes))
  out.utf8_lossy()
}

fn KernelLog.counts(self, console: Size) -> (Int, Int, Int) {
  (Int(@printed(console)), Int(@missed(console)), Int(@skipped(console)))
}

fn KernelLog.turn(edit self, cpu: Size, urgency: Urgency, console: Size = 0) -> Turn {
  @request_turn(console, Context { cpu, urgency }) else panic("the test expected a turn")
}

fn KernelLog.start_sending(edit self, turn: Turn, max_size: Size) -> Text {
  expect @begin_chunk(turn, max_size) is :send
  @chunk(turn).utf8_lossy()
}

// The task has sent two chunks of its line, and the third is in flight.
fn KernelLog.begin_third_chunk(edit self) -> Turn {
  @append(task, "brake not safe")
  owner = @turn(0, :task)
  for sent in ["#0 b", "rake"] {
    expect @start_sending(owner, 4) == sent and @end_chunk(owner) is none
  }

  expect @start_sending(owner, 4) == " not"
  owner
}

fn KernelLog.panic_on(edit self, cpu: Size, text: Str) -> Context {
  context = @start_panic(cpu) else panic("no other CPU has panicked")
  @append(context, text)
  context
}

fn KernelLog.seize_and_print(edit self, context: Context) -> Text {
  @leave(@seize(0, context) else panic("the panic has a line to print"))
  @output(context)
}

// Writing records

test "an interrupt's record is printed while the task's is still half written" {
  var log = KernelLog.new(4, 32, [Allowances {}])
  reservation = log.reserve(task)
  log.write(reservation, "speed ")
  log.append(interrupt, "tick")
  expect log.output(interrupt) == "#0 tick\n"
  expect not log.has_backlog(0)

  log.write(reservation, "88")
  log.commit(reservation)
  expect log.output(task) == "#1 speed 88\n"
}

test "a line has the mark of the severity that it was given, whoever logged it" {
  context = Context { cpu: 0, urgency: each(Urgency.task, :emergency) }
  var log = KernelLog.new(8, 32, [Allowances {}])
  for severity in Severity.all { log.append(context, severity.name, severity) }
  log.commit(log.reserve(context, :warning))
  log.commit(log.reserve(context))
  expect log.output(task) == "#0/D debug\n#1 info\n#2/W warning\n#3/E error\n#4/W \n#5 \n"
}

test "refused and abandoned records are reported as missed" {
  var log = KernelLog.new(1, 32, [Allowances {}])
  reservation = log.reserve(task)
  expect log.append(task, "no room") fails :full
  log.abandon(reservation)
  expect log.output(task) == "** missed 2 records, 2 in all **\n" and log.missed(0) == 2
}

test "a reservation that's never closed keeps its slot until a panic" {
  var log = KernelLog.new(2, 120, [Allowances {}])
  for _ in 0..2 { _ = log.reserve(task) }
  expect log.append(Context { cpu: 0, urgency: :emergency }, "skid") fails :full
  expect log.output(background) == "** missed 1 record, 1 in all **\n"
  expect log.output(log.panic_on(0, "halt")) == "** missed 2 records, 3 in all **\n#0 halt\n"
}

// Thresholds

test "a console wants what's at least as severe as its threshold, and all that's urgent" {
  log = KernelLog.new(1, 0, List.filled(4, Allowances {}), [:debug, :info, :warning, :error])
  context = Context { cpu: 0, urgency: each(Urgency.all) }
  takers = Severity.all.map(severity => [0, 1, 2, 3].count(n => log.wants(n, context, severity)))
  expect takers == if context.urgency is :emergency | :panic { [4, 4, 4, 4] } else { [1, 2, 3, 4] }
  expect log.wants(1, task) and not log.wants(2, task)
}

test "a console skips what's below its threshold, and that gives it nothing to do" {
  var log = port_and_recorder(8)
  log.append(task, "a", :debug)
  log.append(task, "b")
  expect not log.has_backlog(port) and not log.needs_background(port)
  expect log.request_turn(port, task) is none and log.skipped(port) == 2

  log.append(task, "c", :warning)
  log.append(task, "d", :error)
  expect log.output(background, port) == "#2/W c\n#3/E d\n"
  expect log.output(background, recorder) == "#0/D a\n#1 b\n#2/W c\n#3/E d\n"
  expect log.counts(port) == (2, 0, 2) and log.counts(recorder) == (4, 0, 0)
}

test "a refused or abandoned record is missed if it was wanted, and otherwise skipped" {
  var log = port_and_recorder(1)
  reservation = log.reserve(task, :debug)
  expect log.skipped(port) == 0
  expect log.append(task, "w", :warning) fails :full
  expect log.append(task, "i", :info) fails :full
  expect log.skipped(port) == 1

  log.abandon(reservation)
  expect log.output(background, port) == "** missed 1 record, 1 in all **\n"
  expect log.skipped(port) == 2
  expect log.output(background, recorder) == "** missed 3 records, 3 in all **\n"
}

test "no threshold keeps an emergency's or a panic's message off a console" {
  var log = port_and_recorder(2)
  log.append(Context { cpu: 0, urgency: :emergency }, "skid", :debug)
  log.append(task, "a", :error)
  log.append(task, "b", :error)
  context = log.panic_on(0, "halt")
  for console in [port, recorder] {
    expect log.output(context, console) == "** missed 2 records, 2 in all **\n#0/D skid\n#3 halt\n"
    expect log.skipped(console) == 0
  }
}

// What a full log overwrites

test "a full log overwrites the oldest of the least severe, even for a lesser message" {
  var log = KernelLog.new(3, 32, [Allowances {}])
  for severity in [Severity.error, :warning, :warning, :debug] { log.append(task, "x", severity) }
  expect log.output(background) == "** missed 1 record, 1 in all **\n#0/E x\n#2/W x\n#3/D x\n"
}

test "a full log first overwrites a record that every console has begun, however severe" {
  var log = KernelLog.new(2, 32, [Allowances { task: 1 }, Allowances { task: 1 }])
  log.append(Context { cpu: 0, urgency: :emergency }, "skid")
  log.append(task, "a", :debug)
  has_begun = each(false, true)
  expect log.output(task) == "#"
  if has_begun { expect log.output(task, console: 1) == "#" }

  log.append(task, "b", :debug)
  kept = if has_begun { "#1/D a\n" } else { "** missed 1 record, 1 in all **\n" }
  expect log.output(background) == "0 skid\n{kept}#2/D b\n"
}

test "an emergency's records outlast errors, and are all as severe as each other" {
  emergency = Context { cpu: 0, urgency: :emergency }
  var log = KernelLog.new(2, 32, [Allowances {}])
  log.append(emergency, "first", :error)
  log.append(task, "error", :error)
  log.append(emergency, "second", :debug)
  context = log.panic_on(0, "halt")
  expect log.output(context) == "** missed 2 records, 2 in all **\n#2/D second\n#3 halt\n"
}

test "chatter doesn't bury a warning, and is only missed by the console that wanted it" {
  var log = port_and_recorder(2)
  log.append(task, "oil", :warning)
  for _ in 0..5 { log.append(task, "tick", :debug) }
  expect log.output(background, port) == "#0/W oil\n" and log.counts(port) == (1, 0, 5)
  expect log.output(background, recorder)
    == "** missed 4 records, 4 in all **\n#0/W oil\n#5/D tick\n"
}

test "a printed error gives way to chatter, and a needed one only when nothing else can" {
  var log = port_and_recorder(2)
  log.append(task, "a", :error)
  for console in [port, recorder] { expect log.output(background, console) == "#0/E a\n" }

  log.append(task, "b", :debug)
  log.append(task, "c", :debug)
  expect log.output(background, recorder) == "#1/D b\n#2/D c\n"

  log.append(task, "d", :error)
  log.append(task, "e", :error)
  log.append(task, "f", :debug)
  both = "** missed 1 record, 1 in all **\n#4/E e\n"
  expect log.output(background, port) == both and log.counts(port) == (2, 1, 3)
  expect log.output(background, recorder) == both + "#5/D f\n"
}

// Taking turns

test "a task prints its allowance, and the background task prints the rest" {
  var log = KernelLog.new(4, 32, [Allowances { task: 8 }, Allowances {}])
  log.append(task, "oil pressure low")
  expect log.output(task) == "#0 oil p" and log.needs_background(0)
  expect log.output(task, console: 1) == "#0 oil pressure low\n" and not log.needs_background(1)
  expect log.output(background) == "ressure low\n" and not log.needs_background(0)
}

test "an emergency waits for the chunk, and carries on from the same byte" {
  var log = KernelLog.new(4, 32, [Allowances {}])
  log.append(task, "routine")
  owner = log.turn(0, :task)
  expect log.start_sending(owner, 5) == "#0 ro"

  log.append(task, "brakes")
  emergency = log.turn(1, :emergency)
  expect log.begin_chunk(emergency, 99) is :wait
  expect log.end_chunk(owner) == :taken_over
  expect log.begin_chunk(owner, 99) is :over
  expect log.output(task) == ""
  expect log.start_sending(emergency, 99) == "utine\n"
  expect log.end_chunk(emergency) is none
  expect log.start_sending(emergency, 99) == "#1 brakes\n"
  expect log.end_chunk(emergency) == :caught_up
}

test "a waiter that ends its empty chunk is told that its turn goes on" {
  var log = KernelLog.new(4, 32, [Allowances { task: 2 }])
  log.append(task, "line")
  (owner, waiter) = (log.turn(0, :task), log.turn(1, :task))
  expect log.begin_chunk(waiter, 99) is :wait and log.chunk(waiter).is_empty()
  expect log.end_chunk(waiter) is none

  expect log.start_sending(owner, 99) == "#0"
  expect log.end_chunk(owner) == :passed_to_waiter
  expect log.start_sending(waiter, 99) == " l"
}

test "print doesn't stay behind as a waiter" {
  var log = KernelLog.new(4, 32, [Allowances { task: 2 }])
  log.append(task, "line")
  owner = log.turn(1, :task)
  expect log.output(task) == ""
  expect log.start_sending(owner, 99) == "#0"
  expect log.end_chunk(owner) == :left_to_background
}

test "print leaves the waiter its place when it can't have the console" {
  var log = KernelLog.new(4, 32, [Allowances {}])
  log.append(task, "line")
  owner = log.turn(0, :task)
  expect log.start_sending(owner, 2) == "#0"
  waiter = log.turn(1, :interrupt)

  expect log.output(Context { cpu: 2, urgency: :emergency }) == ""
  expect log.end_chunk(owner) == :taken_over
  expect log.start_sending(waiter, 99) == " line\n"
}

// Waits on several consoles

test "CPUs don't wait in a circle for the owners that they've interrupted" {
  count = Size(each(2, 3, 5))
  var log = busy_consoles(count)
  waiters = List.filled_by(count - 1, cpu => log.turn(cpu, :interrupt, console: cpu + 1))
  expect log.request_turn(0, Context { cpu: count - 1, urgency: :interrupt }) is none
  for waiter in waiters { expect log.begin_chunk(waiter, 1) is :wait }
}

test "the less urgent of two CPUs that would wait for each other is the one to leave" {
  var log = busy_consoles(2)
  waiter = log.turn(0, :interrupt, console: 1)
  emergency = log.turn(1, :emergency, console: 0)
  expect log.begin_chunk(waiter, 1) is :over and log.begin_chunk(emergency, 1) is :wait
  expect log.request_turn(1, interrupt) is none
}

// Giving up a chunk

test "a chunk that's given up is left to the background task" {
  var log = KernelLog.new(8, 32, [Allowances {}])
  owner = log.begin_third_chunk()
  log.give_up(owner)
  expect log.begin_chunk(owner, 4) is :over and log.needs_background(port)
  expect log.output(background) == " not safe\n" and log.counts(port) == (1, 0, 0)
}

test "a chunk that's given up passes to the waiter, and the old turn can't touch it again" {
  var log = KernelLog.new(8, 32, [Allowances {}])
  owner = log.begin_third_chunk()
  waiter = log.turn(1, each(Urgency.task, :emergency))
  log.give_up(owner)
  expect not log.needs_background(port) and log.start_sending(waiter, 4) == " not"

  log.give_up(owner)
  expect log.end_chunk(owner) == :taken_over
  expect log.is_sending(waiter) and log.chunk(waiter).utf8_lossy() == " not"
  expect log.end_chunk(waiter) is none and log.start_sending(waiter, 99) == " safe\n"
}

test "a turn that has no chunk in flight just leaves when it gives up" {
  var log = KernelLog.new(8, 32, [Allowances {}])
  owner = log.begin_third_chunk()
  waiter = log.turn(1, :task)
  log.give_up(waiter)
  expect log.begin_chunk(waiter, 4) is :over and log.chunk(owner).utf8_lossy() == " not"

  expect log.end_chunk(owner) is none
  log.give_up(owner)
  expect log.needs_background(port) and log.output(background) == " safe\n"
}

test "a line whose chunk is given up is finished even if its record is overwritten" {
  var log = KernelLog.new(1, 120, [Allowances {}])
  log.append(task, "brake")
  owner = log.turn(0, :task)
  expect log.start_sending(owner, 4) == "#0 b" and log.end_chunk(owner) is none
  expect log.start_sending(owner, 4) == "rake"
  log.give_up(owner)

  for text in ["a", "b"] { log.append(task, text) }
  expect log.output(background) == "rake\n** missed 1 record, 1 in all **\n#2 b\n"
  expect log.counts(port) == (2, 1, 0)
}

test "giving up makes a paused console quiet, and a panic then has nothing to seize" {
  var log = KernelLog.new(8, 32, [Allowances {}])
  owner = log.begin_third_chunk()
  log.pause(port)
  expect not log.is_quiet(port)
  log.give_up(owner)
  expect log.is_quiet(port)
  expect log.output(log.panic_on(1, "halt")) == " not safe\n#1 halt\n"
}

test "a turn can give up to a panic, and a panic can give up and ask again" {
  var log = KernelLog.new(8, 32, [Allowances {}])
  owner = log.begin_third_chunk()
  context = log.panic_on(1, "halt")
  turn = log.turn(1, :panic)
  log.give_up(owner)
  expect log.start_sending(turn, 4) == " not"

  log.give_up(turn)
  expect log.begin_chunk(turn, 4) is :over and not log.needs_background(port)
  output = if each(false, true) { log.seize_and_print(context) } else { log.output(context) }
  expect output == " not safe\n#1 halt\n"
}

// Pausing a console

test "a paused console keeps its backlog until it's resumed, while another prints" {
  var log = KernelLog.new(8, 32, [Allowances {}, Allowances {}])
  log.pause(port)
  log.append(task, "a")
  expect log.is_paused(port) and log.is_quiet(port) and log.has_backlog(port)
  context = Context { cpu: 0, urgency: each(Urgency.background, :task, :interrupt, :emergency) }
  expect log.request_turn(port, context) is none and log.output(context, port) == ""
  expect not log.needs_background(port)
  expect not log.is_paused(recorder) and not log.is_quiet(recorder)
  expect log.output(task, recorder) == "#0 a\n"

  log.resume(port)
  expect log.needs_background(port) and log.output(background, port) == "#0 a\n"
}

test "a pause at a safe point ends the turn at once, and resuming doesn't bring it back" {
  var log = port_with_hello()
  owner = log.turn(0, :task)
  expect log.start_sending(owner, 4) == "#0 h" and log.end_chunk(owner) is none
  log.pause(port)
  expect log.is_quiet(port)

  log.resume(port)
  expect log.begin_chunk(owner, 4) is :over
  expect log.output(background) == "ello\n"
}

test "a pause sends the waiter away, and lets the owner finish its chunk" {
  var log = port_with_hello()
  owner = log.turn(0, :task)
  expect log.start_sending(owner, 4) == "#0 h"
  waiter = log.turn(1, each(Urgency.task, :emergency))
  expect log.begin_chunk(waiter, 4) is :wait

  log.pause(port)
  expect log.is_paused(port) and not log.is_quiet(port)
  expect log.begin_chunk(waiter, 4) is :over
  expect log.request_turn(port, Context { cpu: 2, urgency: :emergency }) is none
  expect log.chunk(owner).utf8_lossy() == "#0 h" and log.end_chunk(owner) == :taken_over
  expect log.is_quiet(port) and not log.needs_background(port)
}

test "a turn that's paused in its last chunk has caught up" {
  var log = port_with_hello()
  owner = log.turn(0, :task)
  expect log.start_sending(owner, 99) == "#0 hello\n"
  log.pause(port)
  expect log.end_chunk(owner) == :caught_up and log.is_quiet(port)
}

test "one resume undoes two pauses, but the turn still ends with its chunk" {
  var log = port_with_hello()
  owner = log.turn(0, :task)
  expect log.start_sending(owner, 4) == "#0 h"
  for _ in 0..2 { log.pause(port) }
  log.resume(port)
  expect not log.is_paused(port) and not log.needs_background(port)
  expect log.end_chunk(owner) == :taken_over
  expect log.needs_background(port) and log.output(background) == "ello\n"
}

test "resuming an unpaused console disturbs neither its owner nor its waiter" {
  var log = port_with_hello()
  (owner, waiter) = (log.turn(0, :task), log.turn(1, :task))
  log.resume(port)
  expect log.begin_chunk(waiter, 4) is :wait and log.start_sending(owner, 4) == "#0 h"
}

test "a logger may wait for a chunk that outlasts a pause, and then carries on from it" {
  var log = port_with_hello()
  owner = log.turn(0, :task)
  expect log.start_sending(owner, 4) == "#0 h"
  log.pause(port)
  log.resume(port)
  waiter = log.turn(1, :task)
  expect log.begin_chunk(waiter, 99) is :wait and log.end_chunk(owner) == :taken_over
  expect log.start_sending(waiter, 99) == "ello\n"
}

test "asking for a paused console sends nobody away from another" {
  var log = busy_consoles(2)
  waiter = log.turn(0, :interrupt, console: 1)
  log.pause(0)
  expect log.request_turn(0, Context { cpu: 1, urgency: :emergency }) is none
  expect log.begin_chunk(waiter, 1) is :wait
}

test "a resumed console reports what it missed meanwhile, and not what it skipped" {
  var log = KernelLog.new(2, 32, [Allowances {}], [:warning])
  log.pause(port)
  for text in ["a", "b", "c"] { log.append(task, text, :warning) }
  log.append(task, "d", :debug)
  log.resume(port)
  expect log.output(background) == "** missed 2 records, 2 in all **\n#2/W c\n"
  expect log.skipped(port) == 1
}

test "a paused console's records crowd out those of another" {
  var log = port_and_recorder(2)
  log.pause(port)
  for text in ["a", "b"] { log.append(task, text, :warning) }
  expect log.output(background, recorder) == "#0/W a\n#1/W b\n"

  for text in ["c", "d"] { log.append(task, text) }
  expect log.output(background, recorder) == "** missed 1 record, 1 in all **\n#3 d\n"

  log.resume(port)
  expect log.output(background, port) == "** missed 1 record, 1 in all **\n#1/W b\n"
  expect log.skipped(port) == 2
}

// Panics

test "a panic finds room, reports the half-written records, and has no allowance" {
  var log =
    KernelLog.new(1, 32, [Allowances { background: 1, task: 1, interrupt: 1, emergency: 1 }])
  reservation = log.reserve(task)
  log.write(reservation, "half")
  context = log.panic_on(0, "stack overflow")
  expect log.commit(reservation) fails Closed {}
  expect log.output(context) == "** missed 1 record, 1 in all **\n#0 stack overflow\n"
}

test "what a panic abandons is missed or skipped, and what it shuts out isn't counted" {
  var log = port_and_recorder(8)
  _ = log.reserve(task, :debug)
  _ = log.reserve(task, :warning)
  context = log.start_panic(0) else panic("this is the first panic")
  log.append(context, "halt", :debug)
  expect log.append(task, "late", :debug) fails :panicking
  expect log.output(context, port) == "** missed 1 record, 1 in all **\n#0/D halt\n"
  expect log.skipped(port) == 1
  expect log.output(context, recorder) == "** missed 2 records, 2 in all **\n#0/D halt\n"
}

test "a panic shuts out everyone else, including a second CPU that panics" {
  var log = KernelLog.new(4, 32, [Allowances {}])
  log.append(task, "before")
  (owner, waiter) = (log.turn(1, :emergency), log.turn(2, :emergency))
  context = log.panic_on(0, "stop")
  expect log.begin_chunk(owner, 9) is :over and log.begin_chunk(waiter, 9) is :over
  expect log.append(task, "after") fails :panicking
  expect log.output(task) == "" and not log.needs_background(0)
  expect log.start_panic(1) is none
  expect log.output(context) == "#0 before\n#1 stop\n"
}

test "a panic takes over at the end of a chunk without repeating anything" {
  var log = KernelLog.new(4, 32, [Allowances {}])
  log.append(task, "before")
  owner = log.turn(1, :task)
  expect log.start_sending(owner, 5) == "#0 be"
  context = log.panic_on(0, "stop")
  expect log.end_chunk(owner) == :taken_over
  expect log.begin_chunk(owner, 9) is :over
  expect log.output(context) == "fore\n#1 stop\n"
}

test "a panic dismisses the waiter even if a chunk is in flight" {
  var log = KernelLog.new(4, 32, [Allowances {}])
  log.append(task, "before")
  owner = log.turn(1, :task)
  expect log.start_sending(owner, 5) == "#0 be"
  waiter = log.turn(2, each(Urgency.task, :emergency))
  context = log.panic_on(0, "stop")
  if each(false, true) { expect log.begin_chunk(waiter, 9) is :over }

  expect log.end_chunk(owner) == :taken_over
  expect log.begin_chunk(waiter, 9) is :over
  expect log.output(context) == "fore\n#1 stop\n"
}

test "a panic prints on a paused console, and leaves it paused" {
  var log = port_with_hello()
  log.pause(port)
  context = log.panic_on(0, "stop")
  output = if each(false, true) { log.seize_and_print(context) } else { log.output(context) }
  expect output == "#0 hello\n#1 stop\n" and log.is_paused(port)
}

test "a pause ends neither a panic's wait nor its turn, and a resume lets nobody else in" {
  var log = port_with_hello()
  owner = log.turn(1, :task)
  expect log.start_sending(owner, 4) == "#0 h"
  _ = log.panic_on(0, "stop")
  turn = log.turn(0, :panic)
  log.pause(port)
  expect log.begin_chunk(turn, 99) is :wait and log.end_chunk(owner) == :taken_over

  log.resume(port)
  expect log.request_turn(port, task) is none and not log.needs_background(port)
  expect log.start_sending(turn, 99) == "ello\n"
  log.pause(port)
  expect not log.is_quiet(port) and log.end_chunk(turn) is none
  expect log.start_sending(turn, 99) == "#1 stop\n"
}

// Seizing a console

test "seizing a console at a safe point repeats nothing" {
  var log = KernelLog.new(4, 32, [Allowances {}])
  log.append(task, "before")
  context = log.panic_on(0, "stop")
  owner = log.turn(0, :panic)
  expect log.start_sending(owner, 5) == "#0 be"
  expect log.end_chunk(owner) is none
  expect log.seize_and_print(context) == "fore\n#1 stop\n"
  expect log.begin_chunk(owner, 9) is :over
}

test "a panic seizes the console from a stuck owner, and repeats its line" {
  var log = KernelLog.new(4, 32, [Allowances {}])
  log.append(task, "before")
  owner = log.turn(0, :task)
  expect log.start_sending(owner, 5) == "#0 be"
  context = log.panic_on(0, "stop")
  expect log.output(context) == ""

  turn = log.seize(0, context) else panic("the panic has a line to print")
  expect log.start_sending(turn, 99) == "\n** cut off by a panic, printing again **\n#0 before\n"
  expect log.chunk(owner).is_empty() and log.end_chunk(owner) == :taken_over
  expect log.end_chunk(turn) is none
  expect log.start_sending(turn, 99) == "#1 stop\n"
}

test "a panic inside a panic still gets both messages out" {
  var log = KernelLog.new(4, 32, [Allowances {}])
  _ = log.panic_on(0, "first")
  expect log.start_sending(log.turn(0, :panic), 4) == "#0 f"
  expect log.seize_and_print(log.panic_on(0, "second"))
    == "\n** cut off by a panic, printing again **\n#0 first\n#1 second\n"
}

test "the smallest log, and a line with the most escapes, have room in a panic too" {
  record_size = each(Size(0), 1, 300)
  var log = KernelLog.new(1, record_size, [Allowances {}])
  _ = log.reserve(task)
  context = log.panic_on(0, "\n".repeat(record_size + 1))
  expect log.start_sending(log.turn(0, :panic), 1) == "*"
  expect log.seize_and_print(context)
    == "\n** cut off by a panic, printing again **\n** missed 1 record, 1 in all **\n"
      + "#0 {`\x0a`.repeat(record_size)} [truncated]\n"
}
