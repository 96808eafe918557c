// Fixed storage for records, which many contexts can be writing at once.
//
// A record gets its sequence number, and its place in a queue that consoles read, only when it's
// committed. So a writer that's interrupted holds up nobody: it keeps one slot, and the rest go
// around it.
//
// Each rank has its own queue. Consoles print in order, so the record that's best to overwrite is
// always the oldest of some rank, and is found without a search.
import ./buffer { Buffer }
import ./queue { Queue }
import ./severity { Grade, Rank, Severity, rank_count, severity_count }
import ./ticket { take_ticket }

// The right to write one record. The ticket tells it from later uses of the same slot.
pub type Reservation { slot: Size, ticket: Size }

// The reservation was already committed or abandoned.
pub data Closed {}

Closed is Shown {
  fn text(self) -> Text { "the reservation is no longer open" }
}

pub type Record {
  text: Buffer,
  pub readonly grade: Grade = Grade {},
  pub readonly is_truncated: Bool = false,
  pub readonly written: ProofOnly<List<u8>> = proof_only([]),  // All that its writer gave it.
}
  // However the text was split into writes, it's kept whole if it fits. Otherwise it's marked, and
  // loses only what's past the end, along with any character that the end falls in.
  claim @is_truncated == (@written.size > @text.capacity())
  claim if @is_truncated {
    @text.bytes() == @written[..@text.capacity()].trim_partial_char()
  } else {
    @text.bytes() == @written
  }

pub spec fn Record.capacity(self) -> Int { @text.capacity() }

pub fn Record.bytes(self) -> [u8] { @text.bytes() }

fn Record.reset(edit self, grade: Grade) {
  @grade = grade
  @text.truncate(0)
  @is_truncated = false
  @written = proof_only([])
}

// Keeps as much as fits. Nothing is added after a cut, since that would hide a gap in the text.
fn Record.extend(edit self, bytes: [u8]) {
  claim @written == old @written + bytes, @capacity() == old @capacity(), @grade == old @grade

  @written = proof_only(@written + bytes)
  if @is_truncated { return }
  @is_truncated = bytes.size > @text.room()
  @text.extend(bytes.first_items(@text.room()))
  if @is_truncated { @text.truncate(@text.bytes().trim_partial_char().size) }
}

type Status = vacant | open(Size) | committed(Size)  // These hold a ticket and a sequence number.
type Slot { status: Status, record: Record }

// A committed record's queue, and its index there.
pub data Place { rank: Rank, index: Size }

pub type Records {
  slots: List<Slot>,
  vacant: List<Size>,  // A stack of slots, of which the first vacant_count are in use.
  vacant_count: Size,
  next_ticket: Size = 0,
  pub readonly record_size: ProofOnly<Size>,

  pub readonly queues: [Queue; rank_count],

  // The next sequence number, and the place that each earlier one was given.
  pub readonly next: Size = 0,
  pub readonly places: ProofOnly<List<Place>> = proof_only([]),

  // For each threshold, how many of the records that meet it were committed, abandoned or refused.
  tallies: [Size; severity_count] = [0; severity_count],
}
  claim @vacant.size == @slots.size, @places.size == @next
  claim every queue in @queues { queue.capacity() == @slots.size and queue.next <= @next }

  claim every slot in @slots { slot.record.capacity() == @record_size }
  claim every pub method { @record_size == old @record_size }

  claim every slot in @slots {
    if slot.status is :open(ticket) { ticket < @next_ticket }
  }

  // Even a refused attempt takes a ticket, so no other count can overflow before the tickets do.
  claim @attempts(:debug) == @next_ticket, @next <= @settled(:debug)
  claim every threshold: Severity { @settled(threshold) <= @settled(:debug) }
  claim every pub method {
    every threshold: Severity { old @settled(threshold) <= @settled(threshold) }
  }

  claim every pub method except [reserve] {
    every threshold: Severity { @attempts(threshold) == old @attempts(threshold) }
  }

  // Every slot is open, on the stack or in a queue, and only one of those.
  claim @open_count() + @vacant_count + @stored_count() == @slots.size
  claim every i in 0..@vacant_count {
    @vacant[i] < @slots.size
      and @slots[@vacant[i]].status == :vacant
      and every j in 0..i { @vacant[i] != @vacant[j] }
  }

  // A stored record's number and its place lead to each other.
  claim every rank, queue in @queues {
    every index in queue.first..queue.next {
      queue.pushed[index] < @slots.size
        and @slots[queue.pushed[index]].record.grade.rank() == rank
        and @slots[queue.pushed[index]].status is :committed(sequence)
        and sequence < @next
        and @places[sequence] == Place { rank, index }
    }
  }

  claim every sequence, place in @places {
    place.index < @queues[place.rank].next
      and if @is_stored(sequence) {
        @slots[@queues[place.rank].pushed[place.index]].status is :committed(n) and n == sequence
      }
  }

  // Each queue is in the order of its records' numbers.
  claim every later in 0..@next {
    every earlier in 0..later {
      @places[earlier].rank != @places[later].rank or @places[earlier].index < @places[later].index
    }
  }

  // A committed record never changes, for as long as it can be read.
  claim every pub method except [evict] {
    old @next <= @next and every sequence in 0..old @next {
      identical(@stored(sequence), (old self).stored(sequence))
    }
  }

  // A record that's being written is only changed by its own writer.
  claim every pub method except [write] {
    @slots.size == old @slots.size and every index in 0..@slots.size {
      old @slots[index].status is not :open(_)
        or identical(@slots[index].record, old @slots[index].record)
    }
  }

pub spec fn Records.capacity(self) -> Int { @slots.size }

pub spec fn Records.is_full(self) -> Bool { @open_count() + @stored_count() == @capacity() }

pub spec fn Records.open_count(self) -> Int { @slots.count(slot => slot.status is :open(_)) }

// How many of the records that are being written meet the threshold.
pub spec fn Records.open_count_for(self, threshold: Severity) -> Int {
  @slots.count(slot => slot.status is :open(_) and slot.record.grade.meets(threshold))
}

pub spec fn Records.stored_count(self) -> Int { @queues.sum(queue => queue.next - queue.first) }

// Whether the record is stored, and meets the threshold.
pub spec fn Records.has_wanted(self, threshold: Severity, sequence: Int) -> Bool {
  @is_stored(sequence) and @places[sequence].rank >= Int(threshold)
}

pub spec fn Records.is_stored(self, sequence: Int) -> Bool {
  @places.get(sequence) is some(place) and place.index >= @queues[place.rank].first
}

// The committed record that has this number, unless it has been overwritten.
pub spec fn Records.stored(self, sequence: Int) -> Record? {
  if not @is_stored(sequence) { return none }
  place = @places[sequence]
  @slots.get(try @queues[place.rank].pushed.get(place.index))?.record
}

pub spec fn Records.has_place(self, place: Place) -> Bool {
  @queues[place.rank].first <= place.index < @queues[place.rank].next
}

pub spec data Draft { grade: Grade, text: List<u8> }

// What has been written under a reservation, or none if it isn't open.
pub spec fn Records.draft(self, reservation: Reservation) -> Draft? {
  if not @is_open(reservation) { return none }
  record = @slots[reservation.slot].record
  Draft { grade: record.grade, text: record.written }
}

// Whether the reservation was given out, and has since been committed or abandoned.
pub spec fn Records.has_closed(self, reservation: Reservation) -> Bool {
  reservation.ticket < @next_ticket and not @is_open(reservation)
}

// Each call of reserve whose grade meets the threshold adds one to this.
pub spec fn Records.attempts(self, threshold: Severity) -> Int {
  @settled(threshold) + @open_count_for(threshold)
}

// Returns how many records that meet the threshold were committed, abandoned or refused.
pub fn Records.settled(self, threshold: Severity) -> Size { @tallies[Int(threshold)] }

// Exactly one more record has been committed, abandoned or refused, and it had this grade.
pub spec fn Records.tallied(self, before: Records, grade: Grade) -> Bool {
  every threshold: Severity {
    @settled(threshold) == before.settled(threshold) + Int(grade.meets(threshold))
  }
}

fn tally(edit tallies: [Size; severity_count], grade: Grade) {
  proved require every count in tallies { count < Size.largest() }
  claim every threshold: Severity {
    tallies[Int(threshold)] == old tallies[Int(threshold)] + Int(grade.meets(threshold))
  }

  for threshold in Severity.all {
    if grade.meets(threshold) { tallies[Int(threshold)] += 1 }
  }
}

// Marks a slot as vacant, and puts it on the stack. This takes the fields and not the Records,
// whose claims don't hold while an evicted slot is neither in a queue nor on the stack.
fn vacate(edit slots: [Slot], edit vacant: [Size], edit vacant_count: Size, index: Size) {
  proved require index < slots.size, vacant_count < vacant.size

  slots[index].status = :vacant
  vacant[vacant_count] = index
  vacant_count += 1
}

pub fn Records.new(capacity: Size, record_size: Size) -> Records {
  require capacity >= 1
  claim result.record_size == record_size
  claim every threshold: Severity { result.attempts(threshold) == 0 }

  empty = Slot { status: :vacant, record: Record { text: Buffer.new(record_size) } }
  Records {
    slots: List.filled(capacity, empty),
    vacant: List.filled_by(capacity, slot => Size(slot)),
    vacant_count: capacity,
    queues: [Queue.new(capacity); rank_count],
    record_size: proof_only(record_size),
  }
}

pub fn Records.has_vacancy(self) -> Bool {
  claim result == not @is_full()

  @vacant_count > 0
}

// Returns the place of the oldest stored record of a rank, if it has any.
pub fn Records.oldest(self, rank: Rank) -> Place { Place { rank, index: @queues[rank].first } }

// Forgets the oldest record of a rank, which leaves its slot vacant.
pub fn Records.evict(edit self, rank: Rank) {
  proved require not @queues[rank].is_empty()
  spec victim = (old self).oldest(rank)

  claim @next == old @next, @tallies == old @tallies, not @is_full()
  claim every sequence, place in @places {
    identical(@stored(sequence), if place == victim { none } else { (old self).stored(sequence) })
  }

  index = @queues[rank].pop()
  vacate(edit @slots, edit @vacant, edit @vacant_count, index)
}

// Opens an empty record. If no slot is vacant, it counts a refused one and returns none.
pub fn Records.reserve(edit self, grade: Grade) -> Reservation? {
  claim @next == old @next, (result is none) == old @is_full()
  claim every threshold: Severity {
    @attempts(threshold) == old @attempts(threshold) + Int(grade.meets(threshold))
  }

  claim if result is some(opened) {
    @draft(opened) == Draft { grade, text: [] } and @tallies == old @tallies
  } else {
    @tallied(old self, grade)
  }

  ticket = take_ticket(edit @next_ticket)
  if @vacant_count == 0 {
    tally(edit @tallies, grade)
    return none
  }

  @vacant_count -= 1
  index = @vacant[@vacant_count]
  edit slot = @slots[index]
  slot.status = :open(ticket)
  slot.record.reset(grade)
  Reservation { slot: index, ticket }
}

pub fn Records.is_open(self, reservation: Reservation) -> Bool {
  @slots.get(reservation.slot) is some(slot) and slot.status == :open(reservation.ticket)
}

pub fn Records.write(edit self, reservation: Reservation, bytes: [u8]) fails Closed {
  claim fails == not (old self).is_open(reservation)
  claim @next == old @next, @tallies == old @tallies
  claim if old @draft(reservation) is some(draft) {
    @draft(reservation) == Draft { ..draft, text: draft.text + bytes }
  }

  claim every index in 0..@slots.size {
    index == reservation.slot or identical(@slots[index], old @slots[index])
  }

  if not @is_open(reservation) { fail Closed {} }
  @slots[reservation.slot].record.extend(bytes)
}

// Makes the record readable, and returns its sequence number.
pub fn Records.commit(edit self, reservation: Reservation) -> Size fails Closed {
  claim fails == not (old self).is_open(reservation)
  claim not @is_open(reservation)
  claim if old @draft(reservation) is some(draft) { @tallied(old self, draft.grade) }
  claim if succeeds {
    result == old @next
      and @next == result + 1
      and identical(@stored(result), some(old @slots[reservation.slot].record))
  } else {
    @next == old @next
  }

  if not @is_open(reservation) { fail Closed {} }
  sequence = @next
  grade = @slots[reservation.slot].record.grade
  rank = grade.rank()
  tally(edit @tallies, grade)
  @places = proof_only(@places + [Place { rank, index: @queues[rank].next }])
  @queues[rank].push(reservation.slot)
  @slots[reservation.slot].status = :committed(sequence)
  @next += 1
  sequence
}

// Throws away a half-written record, which never gets a number.
pub fn Records.abandon(edit self, reservation: Reservation) fails Closed {
  claim fails == not (old self).is_open(reservation)
  claim @next == old @next, not @is_open(reservation)

  if not @is_open(reservation) { fail Closed {} }
  @abandon_slot(reservation.slot)
}

pub fn Records.abandon_all(edit self) {
  claim @next == old @next, @open_count() == 0

  for index in 0..@slots.size {
    if @slots[index].status is :open(_) { @abandon_slot(index) }
  }
}

fn Records.abandon_slot(edit self, index: Size) {
  proved require index < @slots.size and @slots[index].status is :open(_)

  vacate(edit @slots, edit @vacant, edit @vacant_count, index)
  tally(edit @tallies, @slots[index].record.grade)
}

pub fn Records.sequence_at(self, place: Place) -> Size {
  proved require @has_place(place)
  claim result < @next, @places[result] == place

  status = @slots[@queues[place.rank].get(place.index)].status
  :committed(sequence) = status else panic("a queue has only committed records")
  sequence
}

pub fn Records.get(self, place: Place) -> read Record {
  proved require @has_place(place)
  claim @stored(@sequence_at(place)) is some(record) and identical(result, record)

  @slots[@queues[place.rank].get(place.index)].record
}
