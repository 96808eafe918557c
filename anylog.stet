// A kernel log that takes messages from tasks and nested interrupts, and shares out the chore of
// printing them in bounded turns.
//
// Each method is one short step, which never waits or allocates. Other contexts may run between any
// two steps, for as long as they like. The slow work of sending bytes happens outside the log,
// between begin_chunk and end_chunk or give_up.
//
// This file has the calls, each with its own claims. log/state.stet has the KernelLog type and the
// claims that all calls keep, and log/terms.stet has the spec functions that the claims use.

pub module

part log/state, log/terms

// Logging mustn't itself stop the program, so every index, sum and buffer has to be proved safe.
must only panic explicitly

import ./core/context as contexts
import ./core/cursor { Cursor }
import ./core/duty { Duty }
import ./core/eviction
import ./core/outlet { Outlet }
import ./core/records { Records }
import ./core/severity as severities { Grade }
import ./core/waits

pub type Urgency = contexts.Urgency
pub type Context = contexts.Context
pub type Allowance = contexts.Allowance
pub type Allowances = contexts.Allowances
pub type Severity = severities.Severity
pub type Reservation = records.Reservation
pub type Closed = records.Closed
pub type Ending = duty.Ending

pub type Refusal = full | panicking

Refusal is Shown {
  fn text(self) -> Text {
    match self {
      :full => "every slot of the log is being written"
      :panicking => "the log only takes the panic's messages"
    }
  }
}

// A context's place at a console, as its owner or as the one that's waiting for it.
pub type Turn { console: Size, ticket: Size }

// What a context should do next in its turn.
pub type Step = send | wait | over

// Making a log

// Allocates room for `capacity` records of up to `record_size` bytes each. There's a console for
// each item of `consoles`, and they're numbered from 0. They have the `thresholds` in the same
// order, and any that are left over have :debug, which lets everything through.
pub fn KernelLog.new(
  capacity: Size,
  record_size: Size,
  consoles: [Allowances],
  thresholds: [Severity] = [],
) -> KernelLog {
  require capacity >= 1, record_size <= Size.max_items(), thresholds.size <= consoles.size
  claim result.records.capacity() == capacity, result.record_size() == record_size
  claim result.console_count() == consoles.size
  claim every console, allowances in consoles { result.allowances(console) == allowances }
  claim every console in 0..consoles.size {
    result.threshold(console)
      == if console < thresholds.size { thresholds[console] } else { :debug }
  }

  claim every threshold: Severity { result.records.attempts(threshold) == 0 }
  claim not result.is_panicking()
  claim every console in 0..consoles.size { result.backlog(console) == [] }
  claim every console in 0..consoles.size { not result.is_paused(console) }

  KernelLog {
    records: Records.new(capacity, record_size),
    consoles: List.filled_by(consoles.size, console => Outlet {
      allowances: consoles[console],
      cursor: Cursor.new(record_size, thresholds.get(console) else :debug),
    }),
  }
}

pub fn KernelLog.console_count(self) -> Size { @consoles.size }

// Writing records

// Opens an empty record. Commit it or abandon it. A full log overwrites a record that no console
// needs, or else the oldest of the least severe.
pub fn KernelLog.reserve(edit self, context: Context, severity: Severity = :info) -> Reservation
    fails Refusal {
  require @is_valid_context(context)

  claim @counted(old self, context, severity)
  claim if old @refusal(context) == :full {
    @records.tallied(old @records, Grade.of(context, severity))
  } else {
    every threshold: Severity {
      @records.settled(threshold) == old @records.settled(threshold)
    }
  }

  claim if old @refusal(context) is some(reason) {
    fails reason
  } else {
    succeeds
      and old @draft(result) is none
      and @draft(result) == some([])
      and @draft_grade(result) == Grade.of(context, severity)
  }

  if @is_shut_out(context) { fail :panicking }
  if not @records.has_vacancy() and eviction.rank_to_evict(@consoles, @records) is some(rank) {
    @records.evict(rank)
  }

  @records.reserve(Grade.of(context, severity)) else fail :full
}

// Adds to the record's text. What doesn't fit is cut off, and the consoles say so.
pub fn KernelLog.write(edit self, reservation: Reservation, text: [u8]) fails Closed {
  claim @left_other_drafts(old self, reservation)
  claim if old @draft(reservation) is some(earlier) {
    succeeds
      and @draft(reservation) == some(earlier + text)
      and @draft_grade(reservation) == old @draft_grade(reservation)
  } else {
    fails and identical(self, old self)
  }

  @records.write(reservation, text)
}

// Lets the consoles print the record, and returns its sequence number.
pub fn KernelLog.commit(edit self, reservation: Reservation) -> ignorable Size fails Closed {
  claim @left_other_drafts(old self, reservation), fails or @records.has_closed(reservation)
  claim fails or @settled_one(old self, old @draft_grade(reservation))
  claim if old @draft(reservation) is some(text) {
    succeeds
      and result == old @records.next
      and @records.next == result + 1
      and @holds(result, text)
      and @grade(result) == old @draft_grade(reservation)
  } else {
    fails and identical(self, old self)
  }

  @records.commit(reservation)
}

// Throws the record away. The consoles that wanted it count it as missed, and the rest as skipped.
pub fn KernelLog.abandon(edit self, reservation: Reservation) fails Closed {
  claim @left_other_drafts(old self, reservation), fails or @records.has_closed(reservation)
  claim fails or @settled_one(old self, old @draft_grade(reservation))
  claim if old @draft(reservation) is none { fails and identical(self, old self) } else { succeeds }

  @records.abandon(reservation)
}

// Reserves, writes and commits a record in one step.
pub fn KernelLog.append(
  edit self,
  context: Context,
  text: [u8],
  severity: Severity = :info,
) -> ignorable Size fails Refusal {
  require @is_valid_context(context)
  claim @counted(old self, context, severity)
  claim @is_shut_out(context) or @settled_one(old self, Grade.of(context, severity))
  claim if old @refusal(context) is some(reason) {
    fails reason and @records.next == old @records.next
  } else {
    succeeds
      and result == old @records.next
      and @records.next == result + 1
      and @holds(result, text)
      and @grade(result) == Grade.of(context, severity)
  }

  // Its line is the last that each console that wants it has to print.
  claim if succeeds {
    every console in 0..@consoles.size {
      if passes(context, severity, @threshold(console)) {
        cursor.ends_with(@backlog(console), @line(result))
      }
    }
  }

  reservation = @reserve(context, severity)
  {
    @write(reservation, text)
    @commit(reservation)
  } catch Closed(_) {
    panic("a new reservation is open")
  }
}

// Asking about a console

// Says whether the console would print such a message, and not skip it. If it wouldn't, the logger
// has no reason to ask for a turn there.
pub fn KernelLog.wants(self, console: Size, context: Context, severity: Severity = :info) -> Bool {
  require console < @console_count()
  claim result == passes(context, severity, @threshold(console))

  Grade.of(context, severity).meets(@consoles[console].cursor.threshold)
}

// Says whether the console has anything left to print.
pub fn KernelLog.has_backlog(self, console: Size) -> Bool {
  require console < @console_count()
  claim result == (@backlog(console).size > 0)

  // A console that has caught up has printed or reported every record that it wanted, and skipped
  // the rest, apart from those that are being written.
  spec threshold = @threshold(console)

  claim if not result {
    @printed(console) + @missed(console) + @records.open_count_for(threshold)
        == @records.attempts(threshold)
      and @printed(console) + @missed(console) + @skipped(console) + @records.open_count()
        == @records.attempts(:debug)
  }

  @consoles[console].cursor.has_backlog(@records)
}

// Returns how many records the console has printed, with any that it has begun.
pub fn KernelLog.printed(self, console: Size) -> Size {
  require console < @console_count()

  @consoles[console].cursor.printed
}

// Returns how many missed records the console has reported, with any report that it has begun.
pub fn KernelLog.missed(self, console: Size) -> Size {
  require console < @console_count()

  @consoles[console].cursor.missed
}

// Returns how many committed, abandoned or refused records were below the console's threshold.
pub fn KernelLog.skipped(self, console: Size) -> Size {
  require console < @console_count()

  @records.settled(:debug) - @records.settled(@consoles[console].cursor.threshold)
}

// Says whether the console has a backlog that nobody is printing, and isn't paused. If this is true
// when a context has finished logging or has resumed the console, wake the background task, which
// takes turns until it's false.
pub fn KernelLog.needs_background(self, console: Size) -> Bool {
  require console < @console_count()

  // No line is forgotten. In a panic, the printing is left to the panic itself.
  claim result
    == (@backlog(console) != []
      and @is_free(console)
      and not @is_panicking()
      and not @is_paused(console))

  not @is_panicking()
    and not @is_paused(console)
    and @consoles[console].duty.owner is none
    and @has_backlog(console)
}

// Printing in turns

// Asks to print on a console. Returns none if there's nothing to print, or others are seeing to it.
// A paused console only gives a turn to a panic.
pub fn KernelLog.request_turn(edit self, console: Size, context: Context) -> Turn? {
  require console < @console_count(), @is_valid_context(context)

  spec before = old @duty(console)
  spec allowances = (old self).allowances(console)
  spec is_barred = (old @is_panicking() or old @is_paused(console)) and context.urgency != :panic

  // It would have to wait for an owner whose CPU is waiting too.
  spec is_chained =
    not before.is_open_to(context) and waits.has_waiting_owner(old @consoles, console)

  // Who gets a turn

  // Nobody but a panic does, in a panic or on a paused console.
  claim if is_barred { result is none and identical(self, old self) }

  // A waiter never loses its place to a context that isn't more urgent.
  claim if before.is_awaited_at(context.urgency) { result is none }

  // A free console is never refused. Nor is the place of a less urgent waiter on a busy one, unless
  // the wait could deadlock with one that's as urgent.
  claim if old @backlog(console) != [] and not is_barred {
    if before.owner is some(owner) {
      before.is_awaited_at(context.urgency)
        or Int(context.urgency) < duty.urgency_level(owner)
        or context.cpu == owner.context.cpu
        or (is_chained and waits.is_cpu_awaited(old @consoles, context))
        or result is not none
    } else {
      result is some(turn) and @duty(console).is_owner(turn.ticket)
    }
  }

  // The console is taken exactly when the context is more urgent, and the owner is at a safe point.
  claim if before.owner is some(owner) and (old self).has_backlog(console) and not is_barred {
    if Int(context.urgency) > duty.urgency_level(owner) and before.in_flight == 0 {
      result is some(turn) and @duty(console).is_owner(turn.ticket)
    } else {
      @duty(console).kept_owner(before)
    }
  }

  // What the turn is like

  // It's on this console. This is kept short, so that an importer's build can use it for the guards
  // in print.
  claim if result is some(turn) { turn.console == console }

  // It's new, and has all of its allowance.
  claim if result is some(turn) {
    @has_issued(turn)
      and not (old self).has_issued(turn)
      and @bytes_left(turn) == allowances.of(context.urgency)
  }

  // The rules on urgency and waiting are applied to the caller's own context.
  claim if result is some(turn) { @duty(console).holder(turn.ticket)?.context == context }

  // What else changes

  // A request that's refused changes nothing.
  claim result is not none or identical(self, old self)

  // The other consoles are left alone, unless it waits for a CPU that's waiting too. Then it may
  // send away a less urgent waiter that's waiting for its own CPU.
  claim is_chained or @left_other_consoles(old self, console)
  claim every other in 0..@consoles.size {
    other == console
      or @duty(other) == old @duty(other)
      or @duty(other).gave_way_to(context, old @duty(other))
  }

  if @is_held_off(console, context) or not @has_backlog(console) { return none }
  has_to_wait = @consoles[console].duty.verdict(context) is :wait
  if has_to_wait and not waits.make_way(edit @consoles, console, context) { return none }

  edit outlet = @consoles[console]
  ticket = try outlet.duty.request(context, outlet.allowances.of(context.urgency))
  prove every chain: List<Size> { not waits.is_deadlock(@consoles, chain) } by {
    waits.closes_no_circle(old @consoles, @consoles, console, chain)
  }

  Turn { console, ticket }
}

// Says whether the turn has a chunk in flight, and so isn't at a safe point.
pub fn KernelLog.is_sending(self, turn: Turn) -> Bool {
  require @is_valid_turn(turn)

  @consoles[turn.console].duty.is_sending(turn.ticket)
}

// On :send, give the device `chunk(turn)`, and then call end_chunk, or give_up if it failed. On
// :wait, try again or leave. The smaller max_size is, the sooner an emergency can take over.
pub fn KernelLog.begin_chunk(edit self, turn: Turn, max_size: Size) -> Step {
  require max_size >= 1, @is_valid_turn(turn), not @is_sending(turn)
  claim (result == :over) == (old self).is_dismissed(turn)
  claim (result == :send) == (old self).duty(turn.console).is_owner(turn.ticket)
  claim if result == :send {
    1 <= @chunk(turn).size <= max_size
      and @bytes_left(turn) == (old self).bytes_left(turn) - @chunk(turn).size
  }

  claim @backlog(turn.console) == old @backlog(turn.console)
  claim @left_other_consoles(old self, turn.console)
  claim result == :send or identical(self, old self)
  claim @duty(turn.console).waiter == old @duty(turn.console).waiter
  claim @is_dismissed(turn) == old @is_dismissed(turn)
  claim if result == :send {
    @consoles[turn.console].cursor.went_on_from(old @consoles[turn.console].cursor, @records)
  }

  edit outlet = @consoles[turn.console]
  if outlet.duty.is_waiter(turn.ticket) { return :wait }
  if not outlet.duty.is_owner(turn.ticket) { return :over }

  outlet.cursor.refill(@records)
  outlet.duty.begin_chunk(min(max_size, outlet.cursor.unsent().size))
  :send
}

// Returns the bytes that the turn has to send now. There are none unless it's sending.
pub fn KernelLog.chunk(self, turn: Turn) -> [u8] {
  require @is_valid_turn(turn)
  claim result.is_prefix_of(@backlog(turn.console)), (result.size > 0) == @is_sending(turn)

  outlet = @consoles[turn.console]
  outlet.cursor.unsent()[..if @is_sending(turn) { outlet.duty.in_flight } else { 0 }]
}

// Reports that the chunk has gone out. Returns how the turn ended, or none if it goes on.
pub fn KernelLog.end_chunk(edit self, turn: Turn) -> ignorable Ending? {
  require @is_valid_turn(turn)
  claim (old self).duty(turn.console).is_owner(turn.ticket) or identical(self, old self)

  // The chunk leaves the backlog, and nothing else does.
  claim (old self).chunk(turn) + @backlog(turn.console) == old @backlog(turn.console)
  claim @left_other_consoles(old self, turn.console), not @is_sending(turn)

  // A turn is told that it has ended exactly when it will never have the console again.
  claim (result is not none) == @is_dismissed(turn)

  // An owner whose turn ends passes the console to its waiter, unless nothing is left.
  spec before = old @duty(turn.console)

  claim if before.is_owner(turn.ticket) {
    result == before.ending(@backlog(turn.console) != []) and match result {
      none =>
        @duty(turn.console).waiter == before.waiter and @bytes_left(turn) == old @bytes_left(turn)
      some(:caught_up) => @is_free(turn.console)
      some(_) => @duty(turn.console).passed_on(before)
    }
  }

  edit outlet = @consoles[turn.console]
  if outlet.duty.is_waiter(turn.ticket) { return none }
  if not outlet.duty.is_owner(turn.ticket) { return :taken_over }

  outlet.cursor.advance(outlet.duty.in_flight)
  outlet.duty.end_chunk(outlet.cursor.has_backlog(@records))
}

// Stops waiting, or ends a turn early. It does nothing if the turn is already over.
pub fn KernelLog.leave(edit self, turn: Turn) {
  require @is_valid_turn(turn), not @is_sending(turn)
  spec before = old @duty(turn.console)

  claim @is_dismissed(turn), @left_other_consoles(old self, turn.console)
  claim if before.is_owner(turn.ticket) {
    @duty(turn.console).passed_on(before)
  } else {
    @duty(turn.console).owner == before.owner
      and (before.is_waiter(turn.ticket) or identical(self, old self))
  }

  @consoles[turn.console].duty.leave(turn.ticket)
}

// Leaves even in the middle of a chunk, for when the device has failed. That chunk counts as not
// sent, so whoever prints next begins at its first byte.
pub fn KernelLog.give_up(edit self, turn: Turn) {
  require @is_valid_turn(turn)
  spec before = old @duty(turn.console)

  claim @is_dismissed(turn), not @is_sending(turn), @left_other_consoles(old self, turn.console)
  claim @backlog(turn.console) == old @backlog(turn.console)
  claim if before.is_owner(turn.ticket) {
    @duty(turn.console).passed_on(before) and @duty(turn.console).in_flight == 0
  } else if before.is_waiter(turn.ticket) {
    @duty(turn.console) == before.without_waiter()
  } else {
    identical(self, old self)
  }

  @consoles[turn.console].duty.give_up(turn.ticket)
}

// Takes a whole turn, for a caller that no other context can interrupt meanwhile. It does nothing
// if it would have to wait, or if request_turn would give it no turn.
pub fn KernelLog.print(edit self, console: Size, context: Context, send: fn([u8])) {
  require console < @console_count(), @is_valid_context(context)
  spec backlog = old @backlog(console)
  spec allowance = (old self).allowances(console).of(context.urgency)

  // If it can have the console, it prints as much as it's allowed to, and leaves the console free.
  // Otherwise it disturbs nobody.
  claim if old @duty(console).is_open_to(context) and not old @is_held_off(console, context) {
    @backlog(console) == backlog[min(allowance, backlog.size)..] and @is_free(console)
  } else {
    identical(self, old self)
  }

  if @consoles[console].duty.verdict(context) is not :own { return }
  turn = @request_turn(console, context) else return
  while @next_chunk(turn) {
    spec sent = allowance - @bytes_left(turn) - @duty(console).in_flight

    // The type's claims would otherwise take a long search.
    invariant identical(@records, old @records)
      and @left_other_consoles(old self, console)
      and @duty(console).gave_nothing_back(old @duty(console))
      and @duty(console).kept_dismissals(old @duty(console))

    invariant @has_issued(turn) and @bytes_left(turn) + @chunk(turn).size <= allowance
    invariant @prints_alone(turn) and @backlog(console) == backlog[min(sent, backlog.size)..]

    decreases @bytes_left(turn)

    send(@chunk(turn))
  }
}

// Ends the turn's chunk, if it has one, and begins the largest that it can, if it goes on. These
// steps are outside print since claims can't prove the guards of a function that takes a closure.
fn KernelLog.next_chunk(edit self, turn: Turn) -> Bool {
  require @is_valid_turn(turn)

  if @is_sending(turn) { @end_chunk(turn) }
  @begin_chunk(turn, contexts.unlimited) is :send
}

// Pausing a console

// Keeps everybody but a panic off the console until it's resumed. Its waiter is sent away, and its
// owner's turn ends at the next safe point, so the wire isn't free until the console is_quiet.
pub fn KernelLog.pause(edit self, console: Size) {
  require console < @console_count()
  claim @is_paused(console), @left_other_consoles(old self, console)
  claim @backlog(console) == old @backlog(console)
  claim if old @is_paused(console) { identical(self, old self) }
  claim if @is_panicking() {
    @duty(console) == old @duty(console)
  } else {
    every turn: Turn { turn.console != console or @is_dismissed(turn) }
  }

  // A panic has already dismissed every turn but its own, which have to go on.
  if not @is_panicking() { @consoles[console].duty.recall() }
  @consoles[console].is_paused = true
}

// Lets the console carry on from the same byte. It may now call for the background task.
pub fn KernelLog.resume(edit self, console: Size) {
  require console < @console_count()
  claim not @is_paused(console), @left_other_consoles(old self, console)
  claim identical(@consoles[console], Outlet { ..old @consoles[console], is_paused: false })
  claim @backlog(console) == old @backlog(console)

  @consoles[console].is_paused = false
}

pub fn KernelLog.is_paused(self, console: Size) -> Bool {
  require console < @console_count()

  @consoles[console].is_paused
}

// Says whether the console is paused and has no chunk in flight, so that its wire can be borrowed.
pub fn KernelLog.is_quiet(self, console: Size) -> Bool {
  require console < @console_count()
  claim result
    == (@is_paused(console) and every ticket: Size { not @is_sending(Turn { console, ticket }) })

  @is_paused(console) and @consoles[console].duty.in_flight == 0
}

// Panics

// Shuts out every other context for good, and returns the one that the panic logs and prints with.
// Half-written records are abandoned, and other turns end at their next safe point. A CPU may panic
// again inside its own panic, but if another CPU panicked first, this returns none.
pub fn KernelLog.start_panic(edit self, cpu: Size) -> Context? {
  claim if old @panic_cpu is some(first) and first != cpu {
    result is none and identical(self, old self)
  } else {
    result == Context { cpu, urgency: :panic }
      and @panic_cpu == cpu
      and @records.open_count() == 0
      and every turn: Turn { @is_dismissed(turn) }
  }

  if @panic_cpu is some(first) and first != cpu { return none }
  @panic_cpu = cpu
  @records.abandon_all()
  for edit outlet in @consoles { outlet.duty.recall() }
  Context { cpu, urgency: :panic }
}

pub fn KernelLog.is_panicking(self) -> Bool { @panic_cpu is not none }

// A panic's last resort, for a console whose owner won't reach a safe point. Stop the other CPUs
// first, since they could still be sending. A line that was cut off is printed again. Returns none
// if there's nothing to print.
pub fn KernelLog.seize(edit self, console: Size, context: Context) -> Turn? {
  require console < @console_count(), context.urgency == :panic, @is_valid_context(context)

  // It starts the line again exactly when a chunk was in flight, and skips nothing.
  spec before = old @consoles[console]

  claim (result is none) == (old @backlog(console) == [])
  claim if result is some(turn) {
    turn.console == console and @prints_alone(turn) and @bytes_left(turn) == contexts.unlimited
  }

  claim @left_other_consoles(old self, console)
  claim @backlog(console)
    == if before.duty.in_flight == 0 {
      old @backlog(console)
    } else {
      cursor.restart_notice.bytes
        + before.cursor.whole_line()
        + (old @backlog(console))[before.cursor.unsent().size..]
    }

  if not @has_backlog(console) { return none }
  edit outlet = @consoles[console]
  if outlet.duty.in_flight > 0 { outlet.cursor.restart_line() }
  Turn { console, ticket: outlet.duty.seize(context, outlet.allowances.of(:panic)) }
}

// Who may call

// A panic's context has to come from start_panic, since it has no allowance to limit it.
pub fn KernelLog.is_valid_context(self, context: Context) -> Bool {
  context.urgency != :panic or @panic_cpu == context.cpu
}

// A turn has to come from this log. This is as much of that as can be told from the turn.
pub fn KernelLog.is_valid_turn(self, turn: Turn) -> Bool { turn.console < @console_count() }

fn KernelLog.is_shut_out(self, context: Context) -> Bool {
  @is_panicking() and context.urgency != :panic
}

// A panic's message has to reach every console, so a pause holds off everybody else.
fn KernelLog.is_held_off(self, console: Size, context: Context) -> Bool {
  require console < @console_count()

  (@is_panicking() or @is_paused(console)) and context.urgency != :panic
}
