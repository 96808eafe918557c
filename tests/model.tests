// Checks the whole log against a slow model that searches lists: what it stores, overwrites, prints
// and counts, with any thresholds, pauses and panics.
import anylog { Allowances, Context, KernelLog, Reservation, Severity, Urgency }
import random { Rng }

data Message { severity: Severity, is_urgent: Bool, text: Text }

fn Message.weight(self) -> Int {
  if @is_urgent { 99 } else { Int(@severity) }
}

fn Message.is_for(self, reader: Reader) -> Bool { @weight() >= Int(reader.threshold) }

data Stored { number: Int, message: Message, needed_by: List<Int> }

data Reader {
  threshold: Severity,
  is_paused: Bool = false,
  unsent: Text = "",
  unreported: Int = 0,
  printed: Int = 0,
  missed: Int = 0,
  skipped: Int = 0,
}

type Model {
  capacity: Size,
  readers: List<Reader>,
  stored: List<Stored> = [],
  open: List<(Reservation, Message)> = [],
  next_number: Int = 0,
}

// Counts a message that was refused or abandoned.
fn Model.lose(edit self, message: Message) {
  for edit reader in @readers {
    if message.is_for(reader) { reader.unreported += 1 } else { reader.skipped += 1 }
  }
}

// Any needless record may go. This takes the newest, which the log doesn't, and that mustn't show.
fn Model.make_room(edit self) {
  if @stored.size + @open.size < @capacity { return }
  needless = @stored.find_last_where(record => record.needed_by.is_empty())
  least = @stored.find_min_by(record => (record.message.weight(), record.number))
  victim = @stored.remove(needless else least else panic("a record is committed"))
  for console in victim.needed_by { @readers[console].unreported += 1 }
}

fn Model.commit(edit self, message: Message) {
  var needed_by = List<Int>()
  for console, edit reader in @readers {
    if message.is_for(reader) { needed_by.push(console) } else { reader.skipped += 1 }
  }

  @stored.push(Stored { number: @next_number, message, needed_by })
  @next_number += 1
}

fn Model.has_backlog(self, console: Int) -> Bool {
  not @readers[console].unsent.is_empty()
    or @readers[console].unreported > 0
    or @stored.any(record => record.needed_by.has(console))
}

fn Model.begin_line(edit self, console: Int) {
  edit reader = @readers[console]
  count = replace(edit reader.unreported, 0)
  reader.missed += count
  if count > 0 {
    reader.unsent.add(
      "** missed {count.with_noun("record", "records")}, {reader.missed} in all **\n"
    )
  }

  edit record = @stored.first_where(stored => stored.needed_by.has(console)) else return
  record.needed_by.retain(other => other != console)
  mark = ["/D", "", "/W", "/E"][Int(record.message.severity)]
  reader.unsent.add("#{record.number}{mark} {record.message.text}\n")
  reader.printed += 1
}

// The log and the model, which take each step together.
type Pair { log: KernelLog, model: Model, panic: Context? = none }

fn Pair.reserve(edit self, context: Context, severity: Severity, text: Str) {
  message = Message { severity, is_urgent: context.urgency is :emergency | :panic, text }
  for console, reader in @model.readers {
    expect @log.wants(console, context, severity) == message.is_for(reader)
  }

  if @panic is not none and context.urgency != :panic {
    expect @log.reserve(context, severity) fails :panicking
  } else if @model.open.size == @model.capacity {
    expect @log.reserve(context, severity) fails :full
    @model.lose(message)
  } else {
    reservation = @log.reserve(context, severity)
    @log.write(reservation, text)
    @model.make_room()
    @model.open.push((reservation, message))
  }
}

fn Pair.close(edit self, which: Int, abandons: Bool) {
  (reservation, message) = @model.open.remove(which)
  if abandons {
    @log.abandon(reservation)
    @model.lose(message)
  } else {
    expect @log.commit(reservation) == @model.next_number
    @model.commit(message)
  }
}

fn Pair.start_panic(edit self) {
  @panic = @log.start_panic(0)
  while @model.open.pop() is some((_, message)) { @model.lose(message) }
}

fn Pair.set_paused(edit self, console: Int, is_paused: Bool) {
  if is_paused { @log.pause(console) } else { @log.resume(console) }
  @model.readers[console].is_paused = is_paused
}

fn Pair.print_chunk(edit self, console: Int, max_size: Size) {
  granted = @log.request_turn(console, @panic else Context { cpu: 0, urgency: :background })
  may_print = not @model.readers[console].is_paused or @panic is not none
  expect (granted is not none) == (@model.has_backlog(console) and may_print)
  turn = granted else return

  if @model.readers[console].unsent.is_empty() { @model.begin_line(console) }
  edit unsent = @model.readers[console].unsent
  expect @log.begin_chunk(turn, max_size) is :send
  expect @log.chunk(turn).utf8_lossy() == unsent.first_bytes(max_size)
  unsent = unsent[@log.chunk(turn).size..]
  @log.end_chunk(turn)
  @log.leave(turn)
}

fn Pair.expect_same_counts(self) {
  for console, reader in @model.readers {
    expect @log.printed(console) == reader.printed and @log.missed(console) == reader.missed
    expect @log.skipped(console) == reader.skipped
    expect @log.has_backlog(console) == @model.has_backlog(console)
    expect @log.needs_background(console)
      == (@model.has_backlog(console) and @panic is none and not reader.is_paused)
  }
}

fn random_severity(edit rng: Rng) -> Severity { Severity.all[rng.below(4)] }

type Capacity = Int where 1 <= it <= 12

test "the log prints and counts what the model does" (seed: u64, capacity: Capacity) {
  var rng = random.new(seed)
  thresholds = List.filled_by(rng.below(4), _ => random_severity(edit rng))
  var pair = Pair {
    log: KernelLog.new(capacity, 8, List.filled(thresholds.size, Allowances {}), thresholds),
    model: Model { capacity, readers: thresholds.map(threshold => Reader { threshold }) },
  }

  printing_odds = 1 + rng.below(9)
  for step in 0..400 {
    if thresholds.size > 0 and rng.below(20) == 0 {
      pair.set_paused(rng.below(thresholds.size), is_paused: rng.below(4) == 0)
    }

    if rng.below(500) == 0 {
      pair.start_panic()
    } else if thresholds.size > 0 and rng.below(10) < printing_odds {
      pair.print_chunk(rng.below(thresholds.size), 1 + rng.below(60))
    } else if pair.model.open.size > 0 and rng.below(3) > 0 {
      pair.close(rng.below(pair.model.open.size), abandons: rng.below(8) == 0)
    } else {
      ordinary = Context { cpu: 0, urgency: Urgency.all[rng.below(4)] }
      context = if rng.below(4) == 0 { ordinary } else { pair.panic else ordinary }
      pair.reserve(context, random_severity(edit rng), "m{step}")
    }

    pair.expect_same_counts()
  }

  for console in 0..thresholds.size {
    pair.set_paused(console, is_paused: false)
    while pair.model.has_backlog(console) { pair.print_chunk(console, 99) }
  }

  pair.expect_same_counts()
}
