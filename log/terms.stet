// The terms that the log's claims are written in. They're only for proofs, and are never built.
//
// Those that only a `claim every pub method` uses are internal, or check would call them unused.

part of anylog

// Settings

pub spec fn KernelLog.record_size(self) -> Int { @records.record_size }

pub spec fn KernelLog.allowances(self, console: Int) -> Allowances {
  @consoles.get(console)?.allowances else Allowances {}
}

pub spec fn KernelLog.threshold(self, console: Int) -> Severity {
  @consoles.get(console)?.cursor.threshold else :debug
}

// Records

// What has been written under a reservation, or none if it isn't open.
pub spec fn KernelLog.draft(self, reservation: Reservation) -> List<u8>? {
  @records.draft(reservation)?.text
}

// The grade that a reservation was opened with, or none if it isn't open.
spec fn KernelLog.draft_grade(self, reservation: Reservation) -> Grade? {
  @records.draft(reservation)?.grade
}

spec fn KernelLog.left_other_drafts(self, before: KernelLog, own: Reservation) -> Bool {
  every other: Reservation {
    other == own or @records.draft(other) == before.records.draft(other)
  }
}

// The grade of a committed record, or none if it isn't stored.
spec fn KernelLog.grade(self, sequence: Int) -> Grade? { @records.stored(sequence)?.grade }

// Whether the record is committed and still stored, and was written with exactly this text.
pub spec fn KernelLog.holds(self, sequence: Size, text: [u8]) -> Bool {
  @records.stored(sequence) is some(record) and record.written == text
}

// Whether the record is just as it was before, or is missing from both logs.
internal spec fn KernelLog.kept(self, before: KernelLog, sequence: Int) -> Bool {
  identical(@records.stored(sequence), before.records.stored(sequence))
}

// Whether the record is stored, and some console wants it and has yet to begin it.
internal spec fn KernelLog.is_needed(self, sequence: Int) -> Bool {
  eviction.any_needs(@consoles, @records, sequence)
}

// What becomes of a message

// An emergency's or a panic's message passes every threshold, whatever its severity.
spec fn passes(context: Context, severity: Severity, threshold: Severity) -> Bool {
  context.urgency == :emergency or context.urgency == :panic or Int(severity) >= Int(threshold)
}

// A message is only refused in somebody else's panic, or if every slot is being written.
spec fn KernelLog.refusal(self, context: Context) -> Refusal? {
  if @is_panicking() and context.urgency != :panic { return :panicking }
  if @records.open_count() == @records.capacity() { :full } else { none }
}

// A message counts toward each threshold that it passes, unless a panic shuts it out.
spec fn KernelLog.counted(self, before: KernelLog, context: Context, severity: Severity) -> Bool {
  every threshold: Severity {
    @records.attempts(threshold)
      == before.records.attempts(threshold)
        + Int(not @is_shut_out(context) and passes(context, severity, threshold))
  }
}

// A record was committed, abandoned or refused. That gives a console something to print if it wants
// the record. Otherwise it only counts as skipped.
spec fn KernelLog.settled_one(self, before: KernelLog, grade: Grade?) -> Bool {
  grade is some(settled)
    and @consoles.size == before.consoles.size
    and every console in 0..@consoles.size {
      if settled.meets(@threshold(console)) {
        @has_backlog(console) and @skipped(console) == before.skipped(console)
      } else {
        @has_backlog(console) == before.has_backlog(console)
          and @skipped(console) == before.skipped(console) + 1
      }
    }
}

// Consoles

// All the bytes that the console has left to print, if nothing more is logged: the rest of its
// line, a report of what it has missed, and then each committed record that it wants and hasn't
// begun, in order.
pub spec fn KernelLog.backlog(self, console: Int) -> [u8] {
  outlet = @consoles.get(console) else return []
  outlet.cursor.backlog(@records)
}

// The line that a stored record is printed as.
pub spec fn KernelLog.line(self, sequence: Int) -> [u8] { cursor.line_of(@records, sequence) }

spec fn KernelLog.duty(self, console: Int) -> Duty { @consoles.get(console)?.duty else Duty.new() }

spec fn KernelLog.left_other_consoles(self, before: KernelLog, own: Int) -> Bool {
  @consoles.size == before.consoles.size and every console, outlet in @consoles {
    console == own or identical(outlet, before.consoles[console])
  }
}

// Turns

pub spec fn Turn.is_on(self, console: Size) -> Bool { @console == console }

// Whether this log has given out the turn.
pub spec fn KernelLog.has_issued(self, turn: Turn) -> Bool {
  turn.console < @consoles.size and turn.ticket < @duty(turn.console).next_ticket
}

pub spec fn KernelLog.bytes_left(self, turn: Turn) -> Int {
  @duty(turn.console).bytes_left(turn.ticket)
}

// Whether the turn is over, or has only its chunk in flight to finish.
pub spec fn KernelLog.is_dismissed(self, turn: Turn) -> Bool {
  @duty(turn.console).is_dismissed(turn.ticket)
}

pub spec fn KernelLog.is_free(self, console: Int) -> Bool { @duty(console).owner is none }

pub spec fn KernelLog.owner(self, console: Size) -> Turn? {
  holder = @duty(console).owner else return none
  Turn { console, ticket: holder.ticket }
}

// Whether the turn owns its console, with nobody waiting for it or calling it off.
pub spec fn KernelLog.prints_alone(self, turn: Turn) -> Bool {
  @duty(turn.console).is_owner(turn.ticket)
    and @duty(turn.console).waiter is none
    and not @is_dismissed(turn)
}

// Panics

pub spec fn KernelLog.has_panicked_on(self, cpu: Size) -> Bool { @panic_cpu == cpu }
