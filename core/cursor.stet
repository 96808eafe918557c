// One console's position in the log, down to the byte.
//
// It prints from its own copy of a record, so the record can be overwritten meanwhile. The copy
// stays with the console and not with whoever is printing, so a line can change hands halfway.
import ./buffer { Buffer }
import ./line
import ./records { Records }

pub const restart_notice = "\n** cut off by a panic, printing again **\n"

pub type Cursor {
  line: Buffer,         // This always begins with restart_notice, which is normally skipped.
  sent: Size,           // The bytes of line before this have gone out.
  lost_seen: Size = 0,  // How many of the log's lost records this console has reported.

  // The sequence number that the console expects next.
  pub readonly position: Size = 0,

  // These include the line that it has begun.
  pub readonly printed: Size = 0,
  pub readonly missed: Size = 0,
} where sent <= line.size
  // Every record that it has gone past was either printed or reported.
  claim @printed + @missed == @position + @lost_seen
  claim restart_notice.size <= @line.size and @line.bytes()[..restart_notice.size] == restart_notice

pub spec fn Cursor.follows(self, records: Records) -> Bool {
  @position <= records.next
    and @lost_seen <= records.lost
    and records.record_size <= Size.max_items()
    and @line.capacity() >= restart_notice.size + line.max_size(records.record_size)
}

// The line that's being printed, from its first byte.
pub spec fn Cursor.whole_line(self) -> [u8] { @line.bytes()[restart_notice.size..] }

// The oldest record that's still stored, and that the console hasn't begun.
pub spec fn Cursor.next_sequence(self, records: Records) -> Int { max(@position, records.first) }

// Whatever came before that record and wasn't printed has been missed, and so has each lost record.
pub spec fn Cursor.next_report(self, records: Records) -> [u8] {
  total = @next_sequence(records) + records.lost - @printed
  if total > @missed { line.report_line(total - @missed, total) } else { [] }
}

// All that the console has left to print, if nothing more is logged.
pub spec fn Cursor.backlog(self, records: Records) -> [u8] {
  @unsent() + @next_report(records) + lines_from(records, @next_sequence(records))
}

pub spec fn line_of(records: Records, sequence: Int) -> [u8] {
  record = records.stored(sequence) else return []
  line.record_line(sequence, record.grade.severity, record.bytes(), record.is_truncated)
}

pub spec fn lines_from(records: Records, sequence: Int) -> [u8] {
  decreases records.next - sequence

  if sequence >= records.next { return [] }
  line_of(records, sequence) + lines_from(records, sequence + 1)
}

pub spec fn ends_with(bytes: [u8], last: [u8]) -> Bool {
  last.size <= bytes.size and bytes[bytes.size - last.size..] == last
}

proof fn newest_line_is_last(records: Records, sequence: Int) {
  about lines_from

  require sequence < records.next

  claim ends_with(lines_from(records, sequence), line_of(records, records.next - 1))

  decreases records.next - sequence

  if sequence + 1 < records.next { newest_line_is_last(records, sequence + 1) }
}

// It's still on the line that it had begun, or else at the start of the one that was due.
pub spec fn Cursor.went_on_from(self, before: Cursor, records: Records) -> Bool {
  if before.unsent().size > 0 { return identical(self, before) }
  due = before.next_report(records) + line_of(records, before.next_sequence(records))
  @unsent() == due and @whole_line() == due
}

pub fn Cursor.new(record_size: Size) -> Cursor {
  require record_size <= Size.max_items()

  var buffer = Buffer.new(restart_notice.size + line.max_size(record_size))
  buffer.extend(restart_notice)
  Cursor { line: buffer, sent: buffer.size }
}

pub fn Cursor.has_backlog(self, records: Records) -> Bool {
  claim if @follows(records) and not result { @printed + @missed == records.next + records.lost }
  claim if @follows(records) { result == (@backlog(records).size > 0) }

  @sent < @line.size or @position < records.next or @lost_seen < records.lost
}

// Returns the part of the current line that hasn't gone out.
pub fn Cursor.unsent(self) -> [u8] { @line.bytes()[@sent..] }

pub fn Cursor.advance(edit self, size: Size) {
  require size <= @unsent().size

  @sent += size
}

// Goes back to the start of the line, for when nobody knows how much of it the device was given.
pub fn Cursor.restart_line(edit self) { @sent = 0 }

// Moves to the next line, if the current one has gone out. A report is loaded together with the
// record after it, or else a flood could overwrite each record while its report was being printed.
pub fn Cursor.refill(edit self, records: Records) {
  proved require @follows(records)
  claim @follows(records)

  // It only skips records that are gone, and prints at most the one after them.
  claim @position - old @position - (@printed - old @printed)
    <= max(records.first - old @position, 0)
  claim old @printed <= @printed <= old @printed + 1, @position >= old @position

  claim @went_on_from(old self, records), @backlog(records) == old @backlog(records)

  if @sent < @line.size { return }
  @sent = restart_notice.size
  @line.truncate(restart_notice.size)

  sequence = max(@position, records.first)
  missed = (sequence - @position) + (records.lost - @lost_seen)
  @position = sequence
  @lost_seen = records.lost
  @missed += missed
  if missed > 0 { line.add_report(edit @line, missed, @missed) }

  if sequence < records.next {
    line.add_record(edit @line, sequence, records.get(sequence))
    @position += 1
    @printed += 1
  }
}
