// Fixed storage for records, which many contexts can be writing at once.
//
// A record gets its sequence number, and its place in the queue that consoles read, only when it's
// committed. So a writer that's interrupted holds up nobody: it keeps one slot, and the rest go
// around it. When no slot is vacant, the oldest committed record gives up its own.
import ./buffer { Buffer }
import ./severity { Grade }
import ./ticket { take_ticket }

// The right to write one record. The ticket tells it from later uses of the same slot.
pub type Reservation { slot: Size, ticket: Size }

// The reservation was already committed or abandoned.
pub data Closed {}

Closed is Shown {
  fn text(self) -> Text { "the reservation is no longer open" }
}

pub type Record {
  text: Buffer,
  pub readonly grade: Grade = Grade {},
  pub readonly is_truncated: Bool = false,
  pub readonly written: ProofOnly<List<u8>> = proof_only([]),  // All that its writer gave it.
}
  // However the text was split into writes, it's kept whole if it fits. Otherwise it's marked, and
  // loses only what's past the end, along with any character that the end falls in.
  claim @is_truncated == (@written.size > @text.capacity())
  claim if @is_truncated {
    @text.bytes() == @written[..@text.capacity()].trim_partial_char()
  } else {
    @text.bytes() == @written
  }

pub spec fn Record.capacity(self) -> Int { @text.capacity() }

pub fn Record.bytes(self) -> [u8] { @text.bytes() }

fn Record.reset(edit self, grade: Grade) {
  @grade = grade
  @text.truncate(0)
  @is_truncated = false
  @written = proof_only([])
}

// Keeps as much as fits. Nothing is added after a cut, since that would hide a gap in the text.
fn Record.extend(edit self, bytes: [u8]) {
  claim @written == old @written + bytes, @capacity() == old @capacity(), @grade == old @grade

  @written = proof_only(@written + bytes)
  if @is_truncated { return }
  @is_truncated = bytes.size > @text.room()
  @text.extend(bytes.first_items(@text.room()))
  if @is_truncated { @text.truncate(@text.bytes().trim_partial_char().size) }
}

type Status = vacant | open(Size) | committed(Size)  // These hold a ticket and a sequence number.
type Slot { status: Status, record: Record }

pub type Records {
  slots: List<Slot>,
  vacant: List<Size>,  // A stack of slots, of which the first vacant_count are in use.
  vacant_count: Size,
  queue: List<Size>,  // A ring of the committed slots, with the oldest at head.
  head: Size = 0,
  next_ticket: Size = 0,
  pub readonly record_size: ProofOnly<Size>,

  // The records that are still stored have the sequence numbers first..next.
  pub readonly first: Size = 0,
  pub readonly next: Size = 0,

  // Counts the records that never got a number, because they were refused or abandoned.
  pub readonly lost: Size = 0,
}
  claim @vacant.size == @slots.size,
    @queue.size == @slots.size,
    @head < @slots.size,
    @first <= @next

  claim every slot in @slots { slot.record.capacity() == @record_size }
  claim every pub method { @record_size == old @record_size }

  claim every slot in @slots {
    if slot.status is :open(ticket) { ticket < @next_ticket }
  }

  // Even a refused attempt takes a ticket, so no other count can overflow before the tickets do.
  claim @next + @lost + @open_count() == @next_ticket

  // Every slot is open, on the stack or in the queue, and only one of those.
  claim @open_count() + @vacant_count + (@next - @first) == @slots.size
  claim every i in 0..@vacant_count {
    @vacant[i] < @slots.size
      and @slots[@vacant[i]].status == :vacant
      and every j in 0..i { @vacant[i] != @vacant[j] }
  }

  claim every sequence in @first..@next {
    @slot_of(sequence) < @slots.size
      and @slots[@slot_of(sequence)].status is :committed(n)
      and n == sequence
  }

  // A committed record never changes, for as long as it can be read.
  claim every pub method {
    old @first <= @first <= old @next <= @next
      and old @lost <= @lost
      and every sequence in @first..old @next {
        identical(@get(sequence), (old self).get(sequence))
      }
  }

  // A record that's being written is only changed by its own writer.
  claim every pub method except [write] {
    @slots.size == old @slots.size and every index in 0..@slots.size {
      old @slots[index].status is not :open(_)
        or identical(@slots[index].record, old @slots[index].record)
    }
  }

pub spec fn Records.capacity(self) -> Int { @slots.size }

pub spec fn Records.is_full(self) -> Bool { @open_count() + (@next - @first) == @capacity() }

pub spec fn Records.open_count(self) -> Int { @slots.count(slot => slot.status is :open(_)) }

spec fn Records.slot_of(self, sequence: Int) -> Int {
  place = @head + sequence - @first
  @queue.get(if place < @queue.size { place } else { place - @queue.size }) else 0
}

// The committed record that has this number, unless it has been overwritten.
pub spec fn Records.stored(self, sequence: Int) -> Record? {
  if @first <= sequence < @next { @slots.get(@slot_of(sequence))?.record } else { none }
}

pub spec data Draft { grade: Grade, text: List<u8> }

// What has been written under a reservation, or none if it isn't open.
pub spec fn Records.draft(self, reservation: Reservation) -> Draft? {
  if not @is_open(reservation) { return none }
  record = @slots[reservation.slot].record
  Draft { grade: record.grade, text: record.written }
}

// Whether the reservation was given out, and has since been committed or abandoned.
pub spec fn Records.has_closed(self, reservation: Reservation) -> Bool {
  reservation.ticket < @next_ticket and not @is_open(reservation)
}

// Each call of reserve adds one to this, and nothing else changes it.
pub spec fn Records.attempts(self) -> Int { @next + @lost + @open_count() }

pub fn Records.new(capacity: Size, record_size: Size) -> Records {
  require capacity >= 1
  claim result.attempts() == 0, result.record_size == record_size

  empty = Slot { status: :vacant, record: Record { text: Buffer.new(record_size) } }
  Records {
    slots: List.filled(capacity, empty),
    vacant: List.filled_by(capacity, slot => Size(slot)),
    vacant_count: capacity,
    queue: List.filled(capacity, Size(0)),
    record_size: proof_only(record_size),
  }
}

// Opens an empty record. If every slot is being written, it counts a lost record and returns none.
pub fn Records.reserve(edit self, grade: Grade = Grade {}) -> Reservation? {
  claim @attempts() == old @attempts() + 1, @next == old @next
  claim (result is none) == (old @open_count() == @slots.size)
  claim if result is some(opened) { @draft(opened) == Draft { grade, text: [] } }

  // It only overwrites a record if there's no other room.
  claim @first == old @first or (@first == old @first + 1 and old @vacant_count == 0)

  ticket = take_ticket(edit @next_ticket)
  index = if @vacant_count > 0 {
    @vacant_count -= 1
    @vacant[@vacant_count]
  } else if @first < @next {
    oldest = @queue[@head]
    @head = wrap(@head + 1, @queue.size)
    @first += 1
    oldest
  } else {
    @lost += 1
    return none
  }

  edit slot = @slots[index]
  slot.status = :open(ticket)
  slot.record.reset(grade)
  Reservation { slot: index, ticket }
}

pub fn Records.is_open(self, reservation: Reservation) -> Bool {
  @slots.get(reservation.slot) is some(slot) and slot.status == :open(reservation.ticket)
}

pub fn Records.write(edit self, reservation: Reservation, bytes: [u8]) fails Closed {
  claim fails == not (old self).is_open(reservation)
  claim @attempts() == old @attempts(), @next == old @next, @lost == old @lost
  claim if old @draft(reservation) is some(draft) {
    @draft(reservation) == Draft { ..draft, text: draft.text + bytes }
  }

  claim every index in 0..@slots.size {
    index == reservation.slot or identical(@slots[index], old @slots[index])
  }

  if not @is_open(reservation) { fail Closed {} }
  @slots[reservation.slot].record.extend(bytes)
}

// Makes the record readable, and returns its sequence number.
pub fn Records.commit(edit self, reservation: Reservation) -> Size fails Closed {
  claim fails == not (old self).is_open(reservation)
  claim @attempts() == old @attempts(), @lost == old @lost, not @is_open(reservation)
  claim if succeeds {
    result == old @next
      and @next == result + 1
      and @first <= result
      and identical(@get(result), old @slots[reservation.slot].record)
  } else {
    @next == old @next
  }

  if not @is_open(reservation) { fail Closed {} }
  sequence = @next
  @queue[wrap(@head + sequence - @first, @queue.size)] = reservation.slot
  @slots[reservation.slot].status = :committed(sequence)
  @next += 1
  sequence
}

// Throws away a half-written record, and counts it as lost.
pub fn Records.abandon(edit self, reservation: Reservation) fails Closed {
  claim fails == not (old self).is_open(reservation)
  claim @attempts() == old @attempts(), @next == old @next, not @is_open(reservation)

  if not @is_open(reservation) { fail Closed {} }
  @vacate(reservation.slot)
}

pub fn Records.abandon_all(edit self) {
  claim @attempts() == old @attempts(), @next == old @next, @open_count() == 0

  for index in 0..@slots.size {
    if @slots[index].status is :open(_) { @vacate(index) }
  }
}

fn Records.vacate(edit self, index: Size) {
  proved require index < @slots.size and @slots[index].status is :open(_)

  @slots[index].status = :vacant
  @vacant[@vacant_count] = index
  @vacant_count += 1
  @lost += 1
}

pub fn Records.get(self, sequence: Size) -> read Record {
  require @first <= sequence < @next
  claim @stored(sequence) is some(record) and identical(result, record)

  @slots[@queue[wrap(@head + sequence - @first, @queue.size)]].record
}

// Returns index % size, without the cost of a division, for an index below twice the size.
fn wrap(index: Int, size: Size) -> Int {
  if index < size { index } else { index - size }
}
