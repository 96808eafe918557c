const task = Context { cpu: 0, urgency: :task }
const background = Context { cpu: 0, urgency: :background }

fn KernelLog.printed(edit self, context: Context, console: Size = 0) -> Text {
  var out = List<u8>()
  @print(console, context, bytes => out.extend(bytes))
  out.utf8_lossy()
}

fn KernelLog.turn(edit self, cpu: Size, urgency: Urgency) -> Turn {
  @request_turn(0, Context { cpu, urgency }) else panic("the test expected a turn")
}

fn KernelLog.start_sending(edit self, turn: Turn, max_size: Size) -> Text {
  expect @begin_chunk(turn, max_size) is :send
  @chunk(turn).utf8_lossy()
}

test "a task prints its allowance, and the background task prints the rest" {
  var log = KernelLog.new(4, 32, [Allowances { task: 8 }, Allowances {}])
  log.append("oil pressure low")
  expect log.printed(task) == "#0 oil p" and log.needs_background(0)
  expect log.printed(task, console: 1) == "#0 oil pressure low\n" and not log.needs_background(1)
  expect log.printed(background) == "ressure low\n" and not log.needs_background(0)
}

test "an interrupt's record is printed while the task's is still half written" {
  var log = KernelLog.new(4, 32, [Allowances {}])
  reservation = log.reserve()
  log.write(reservation, "speed ")
  log.append("tick")
  expect log.printed(Context { cpu: 0, urgency: :interrupt }) == "#0 tick\n"
  expect not log.has_backlog(0)

  log.write(reservation, "88")
  log.commit(reservation)
  expect log.printed(task) == "#1 speed 88\n"
}

test "an emergency waits for the chunk, and carries on from the same byte" {
  var log = KernelLog.new(4, 32, [Allowances {}])
  log.append("routine")
  owner = log.turn(0, :task)
  expect log.start_sending(owner, 5) == "#0 ro"

  log.append("brakes")
  emergency = log.turn(1, :emergency)
  expect log.begin_chunk(emergency, 99) is :wait
  expect log.end_chunk(owner) == :taken_over
  expect log.begin_chunk(owner, 99) is :over
  expect log.printed(task) == ""
  expect log.start_sending(emergency, 99) == "utine\n"
  expect log.end_chunk(emergency) is none
  expect log.start_sending(emergency, 99) == "#1 brakes\n"
  expect log.end_chunk(emergency) == :caught_up
}

test "print doesn't stay behind as a waiter" {
  var log = KernelLog.new(4, 32, [Allowances { task: 2 }])
  log.append("line")
  owner = log.turn(1, :task)
  expect log.printed(task) == ""
  expect log.start_sending(owner, 99) == "#0"
  expect log.end_chunk(owner) == :left_to_background
}

test "refused and abandoned records are reported as missed" {
  var log = KernelLog.new(1, 32, [Allowances {}])
  reservation = log.reserve()
  expect log.append("no room") fails :full
  log.abandon(reservation)
  expect log.printed(task) == "** missed 2 records, 2 in all **\n" and log.missed(0) == 2
}
