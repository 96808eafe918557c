// What a log holds, and the rules that all of its calls keep.

part of anylog

// A log's records, and the consoles that print them.
pub type KernelLog { records: Records, consoles: List<Outlet>, panic_cpu: Size? = none }
  // The log keeps the storage that it was made with.
  claim every pub method {
    @records.capacity() == old @records.capacity() and @record_size() == old @record_size()
  }

  // It keeps its consoles too, and their settings.
  claim every pub method {
    @consoles.size == old @consoles.size and every console in 0..@consoles.size {
      @allowances(console) == (old self).allowances(console)
        and @threshold(console) == (old self).threshold(console)
    }
  }

  // Records

  // Printing doesn't touch the records.
  claim every pub method except [reserve, write, commit, abandon, append, start_panic] {
    identical(@records, old @records)
  }

  // A message is only counted when a slot is asked for, and is never dropped from the count.
  claim every pub method except [reserve, append] {
    every threshold: Severity {
      @records.attempts(threshold) == old @records.attempts(threshold)
    }
  }

  // Only its own writer or a panic touches a half-written record.
  claim every pub method except [write, commit, abandon, start_panic] {
    every open: Reservation {
      old @draft(open) is none or @records.draft(open) == old @records.draft(open)
    }
  }

  // A reservation that has been closed never opens again, even when its slot is reused.
  claim every pub method {
    every closed: Reservation {
      not old @records.has_closed(closed) or @records.has_closed(closed)
    }
  }

  // Only a writer commits a record.
  claim every pub method except [commit, append] { @records.next == old @records.next }

  // A committed record stays as it is until a new message needs its slot.
  claim every pub method except [reserve, append] {
    every sequence in 0..old @records.next { @kept(old self, sequence) }
  }

  // Only a full log overwrites a record. It takes just one, which is one that it can best spare.
  claim every pub method {
    old @records.next <= @records.next and every sequence in 0..old @records.next {
      @kept(old self, sequence)
        or (@records.stored(sequence) is none
          and old @records.is_full()
          and eviction.may_overwrite(old @consoles, old @records, sequence)
          and every other in 0..old @records.next { other == sequence or @kept(old self, other) })
    }
  }

  // A record that a console needs is never lost while a lesser one, or a needless one, is kept.
  claim every pub method {
    every lost in 0..old @records.next {
      if (old self).is_needed(lost) and @records.stored(lost) is none {
        every other in 0..old @records.next {
          if old @grade(other) is some(grade) {
            (old self).is_needed(other)
              and old @grade(lost) is some(own)
              and not grade.is_below(own)
          }
        }
      }
    }
  }

  // Consoles

  // Each console's place and counts agree with the records.
  claim every outlet in @consoles { outlet.cursor.follows(@records) }

  // Writing doesn't touch the consoles.
  claim every pub method except [
    request_turn,
    begin_chunk,
    end_chunk,
    leave,
    give_up,
    print,
    pause,
    resume,
    start_panic,
    seize,
  ] { identical(@consoles, old @consoles) }

  // Only printing moves a console, so a line that it has begun outlasts its record and its owner.
  claim every pub method except [begin_chunk, end_chunk, seize, print] {
    @consoles.size == old @consoles.size and every console, outlet in @consoles {
      identical(outlet.cursor, old @consoles[console].cursor)
    }
  }

  // The line that a panic would repeat is the one that the console began last.
  claim every pub method except [begin_chunk, print] {
    @consoles.size == old @consoles.size and every console, outlet in @consoles {
      outlet.cursor.whole_line() == old @consoles[console].cursor.whole_line()
    }
  }

  // Turns and their chunks

  // Nobody owns a console that has caught up, so an owner always has something to send.
  claim every outlet in @consoles {
    outlet.duty.owner is none or outlet.cursor.has_backlog(@records)
  }

  // No call adds to what a turn may print.
  claim every pub method {
    every console in 0..@consoles.size {
      @duty(console).gave_nothing_back((old self).duty(console))
    }
  }

  // No call brings back a turn that was dismissed, as by a pause or a panic.
  claim every pub method {
    every console in 0..@consoles.size { @duty(console).kept_dismissals((old self).duty(console)) }
  }

  // No step passes a console to a less urgent context. print is left out since it takes many steps.
  claim every pub method except [print] {
    every console in 0..@consoles.size { @duty(console).kept_urgency((old self).duty(console)) }
  }

  // CPUs never wait for each other in a circle, however many consoles it would take.
  claim every chain: List<Size> { not waits.is_deadlock(@consoles, chain) }

  // A chunk is the start of what the console has left of its line.
  claim every outlet in @consoles { outlet.duty.in_flight <= outlet.cursor.unsent().size }

  // No other call begins a chunk, ends one or changes its size.
  claim every pub method except [begin_chunk, end_chunk, give_up, seize, print] {
    @consoles.size == old @consoles.size and every console, outlet in @consoles {
      outlet.duty.in_flight == old @consoles[console].duty.in_flight
    }
  }

  // An owner keeps the console during its chunk, unless a panic seizes it.
  claim every pub method except [end_chunk, give_up, seize, print] {
    every console in 0..@consoles.size {
      (old self).duty(console).in_flight == 0 or @duty(console).kept_owner((old self).duty(console))
    }
  }

  // Pauses and panics

  // Only pause and resume change whether a console is paused.
  claim every pub method except [pause, resume] {
    every console in 0..@consoles.size { @is_paused(console) == old @is_paused(console) }
  }

  // Nothing spoils a download: outside a panic, a quiet console stays quiet and stays at the same
  // byte until it's resumed.
  claim every pub method except [resume] {
    every console in 0..@consoles.size {
      if old @is_quiet(console) and not @is_panicking() {
        identical(@consoles[console], old @consoles[console])
      }
    }
  }

  // Only start_panic begins a panic, and nothing ends one.
  claim every pub method except [start_panic] { @panic_cpu == old @panic_cpu }

  // In a panic, or on a paused console, nobody but a panic waits or begins a chunk.
  claim every outlet in @consoles {
    if @panic_cpu is not none {
      outlet.duty.is_left_to_panic()
    } else if outlet.is_paused {
      outlet.duty.has_dismissed_all()
    }
  }
