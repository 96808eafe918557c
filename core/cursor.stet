// One console's place in the log, down to the byte.
//
// It prints from its own copy of a record, so the record can be overwritten meanwhile. The copy
// stays with the console and not with whoever is printing, so a line can change hands halfway.
import ./buffer { Buffer }
import ./line
import ./records { Place, Records }
import ./severity { Rank, Severity, rank_count }

pub const restart_notice = "\n** cut off by a panic, printing again **\n"

pub type Cursor {
  pub readonly threshold: Severity,
  line: Buffer,  // This always begins with restart_notice, which is normally skipped.
  sent: Size,    // The bytes of line before this have gone out.

  // Its place among the records. For each rank, this is the index in that rank's queue after the
  // last record that the console began.
  indexes: [Size; rank_count] = [0; rank_count],

  // The same place as one number, for the proofs alone: the sequence number after that of the last
  // record that it began. `follows` ties the two together.
  pub readonly position: ProofOnly<Size> = proof_only(0),

  // These include the line that it has begun.
  pub readonly printed: Size = 0,
  pub readonly missed: Size = 0,
} where sent <= line.size
  claim restart_notice.size <= @line.size and @line.bytes()[..restart_notice.size] == restart_notice

// The cursor agrees with the records, and its indexes are past the same ones as its position.
pub spec fn Cursor.follows(self, records: Records) -> Bool {
  @position <= records.next
    and @printed + @missed + @needed_count(records) <= records.settled(@threshold)
    and (every rank, queue in records.queues { @indexes[rank] <= queue.next })
    and (every sequence, place in records.places {
      not records.has_wanted(@threshold, sequence)
        or (sequence < @position) == (place.index < @indexes[place.rank])
    })
    and records.record_size <= Size.max_items()
    and @line.capacity() >= restart_notice.size + line.max_size(records.record_size)
}

// The line that's being printed, from its first byte.
pub spec fn Cursor.whole_line(self) -> [u8] { @line.bytes()[restart_notice.size..] }

// Whether the record is stored, and the console wants it and has yet to begin it.
pub spec fn Cursor.needs(self, records: Records, sequence: Int) -> Bool {
  sequence >= @position and records.has_wanted(@threshold, sequence)
}

// How many records of one rank the console needs.
spec fn Cursor.needed_of(self, records: Records, rank: Rank) -> Int {
  queue = records.queues[rank]
  if rank < Int(@threshold) { 0 } else { queue.next - max(@indexes[rank], queue.first) }
}

// How many records the console needs in all. The ranks are written out because, with a `sum` over
// them, the prover finds no proof of refill or of KernelLog.commit. A rank that's missing here
// would break the claim of find_needed, which goes through them all.
pub spec fn Cursor.needed_count(self, records: Records) -> Int {
  @needed_of(records, 0)
    + @needed_of(records, 1)
    + @needed_of(records, 2)
    + @needed_of(records, 3)
    + @needed_of(records, 4)
}

// The first stored record from this number on that meets the threshold, or else the number after
// the newest.
pub spec fn first_from(records: Records, threshold: Severity, sequence: Int) -> Int {
  claim sequence <= result <= max(sequence, records.next)
  claim result >= records.next or records.has_wanted(threshold, result)
  claim every earlier in sequence..result { not records.has_wanted(threshold, earlier) }
  decreases records.next - sequence

  if sequence >= records.next or records.has_wanted(threshold, sequence) { return sequence }
  first_from(records, threshold, sequence + 1)
}

// The oldest record that the console needs.
pub spec fn Cursor.next_sequence(self, records: Records) -> Int {
  first_from(records, @threshold, @position)
}

// It has missed each record that it wanted, and neither has printed nor still needs.
pub spec fn Cursor.next_report(self, records: Records) -> [u8] {
  total = records.settled(@threshold) - @printed - @needed_count(records)
  if total > @missed { line.report_line(total - @missed, total) } else { [] }
}

// All that the console has left to print, if nothing more is logged.
pub spec fn Cursor.backlog(self, records: Records) -> [u8] {
  @unsent() + @next_report(records) + lines_from(records, @threshold, @position)
}

pub spec fn line_of(records: Records, sequence: Int) -> [u8] {
  record = records.stored(sequence) else return []
  line.record_line(sequence, record.grade.severity, record.bytes(), record.is_truncated)
}

pub spec fn lines_from(records: Records, threshold: Severity, sequence: Int) -> [u8] {
  decreases records.next - sequence

  first = first_from(records, threshold, sequence)
  if first >= records.next { return [] }
  line_of(records, first) + lines_from(records, threshold, first + 1)
}

pub spec fn ends_with(bytes: [u8], last: [u8]) -> Bool {
  last.size <= bytes.size and bytes[bytes.size - last.size..] == last
}

proof fn newest_line_is_last(records: Records, threshold: Severity, sequence: Int) {
  about lines_from

  require sequence < records.next, records.has_wanted(threshold, records.next - 1)

  claim ends_with(lines_from(records, threshold, sequence), line_of(records, records.next - 1))

  decreases records.next - sequence

  first = first_from(records, threshold, sequence)
  if first + 1 < records.next { newest_line_is_last(records, threshold, first + 1) }
}

// It's still on the line that it had begun, or else at the start of the one that was due.
pub spec fn Cursor.went_on_from(self, before: Cursor, records: Records) -> Bool {
  if before.unsent().size > 0 { return identical(self, before) }
  due = before.next_report(records) + line_of(records, before.next_sequence(records))
  @unsent() == due and @whole_line() == due
}

pub fn Cursor.new(record_size: Size, threshold: Severity) -> Cursor {
  require record_size <= Size.max_items()

  var buffer = Buffer.new(restart_notice.size + line.max_size(record_size))
  buffer.extend(restart_notice)
  Cursor { threshold, line: buffer, sent: buffer.size }
}

pub fn Cursor.has_backlog(self, records: Records) -> Bool {
  claim if @follows(records) and not result { @printed + @missed == records.settled(@threshold) }
  claim if @follows(records) { result == (@backlog(records).size > 0) }

  @sent < @line.size or @printed + @missed < records.settled(@threshold)
}

// Says whether the console needs the stored record at this place.
pub fn Cursor.needs_place(self, place: Place) -> Bool {
  place.rank >= Int(@threshold) and place.index >= @indexes[place.rank]
}

// How many records a console needs, and the oldest of them. If there are none, the sequence number
// is the one after the newest, and the place means nothing.
data Needed { count: Int, sequence: Size, place: Place }

fn Cursor.find_needed(self, records: Records) -> Needed {
  proved require @follows(records)
  claim result.count == @needed_count(records), result.sequence == @next_sequence(records)
  claim result.sequence == records.next or result.place == records.places[result.sequence]

  var needed = Needed { count: 0, sequence: records.next, place: Place { rank: 0, index: 0 } }
  for rank, queue in records.queues {
    if queue.is_empty() { continue }
    place = Place { rank, index: max(@indexes[rank], queue.first) }
    if rank < Int(@threshold) or place.index == queue.next { continue }
    needed.count += queue.next - place.index
    sequence = records.sequence_at(place)
    if sequence < needed.sequence { needed = Needed { ..needed, sequence, place } }
  }

  needed
}

// Returns the part of the current line that hasn't gone out.
pub fn Cursor.unsent(self) -> [u8] { @line.bytes()[@sent..] }

pub fn Cursor.advance(edit self, size: Size) {
  require size <= @unsent().size

  @sent += size
}

// Goes back to the start of the line, for when nobody knows how much of it the device was given.
pub fn Cursor.restart_line(edit self) { @sent = 0 }

// Moves to the next line, if the current one has gone out. A report is loaded together with the
// record after it, or else a flood could overwrite each record while its report was being printed.
pub fn Cursor.refill(edit self, records: Records) {
  proved require @follows(records)
  claim @follows(records)

  // It goes past no record that it needs, apart from the one that it begins, which it counts.
  spec due = (old self).next_sequence(records)
  claim if old @unsent().size == 0 and due < records.next {
    @position == due + 1 and @printed == old @printed + 1
  } else {
    @position == old @position and @printed == old @printed
  }

  claim @went_on_from(old self, records), @backlog(records) == old @backlog(records)

  if @sent < @line.size { return }
  @sent = restart_notice.size
  @line.truncate(restart_notice.size)

  needed = @find_needed(records)
  missed = records.settled(@threshold) - @printed - @missed - needed.count
  @missed += missed
  if missed > 0 { line.add_report(edit @line, missed, @missed) }

  if needed.count == 0 { return }
  line.add_record(edit @line, needed.sequence, records.get(needed.place))
  @indexes[needed.place.rank] = needed.place.index + 1
  @position = proof_only(needed.sequence + 1)
  @printed += 1
}
