// These records all have one rank, so a record's index in its queue is also its number.
const info = Grade { severity: :info }
const info_rank = info.rank()

fn Records.record(self, sequence: Size) -> read Record {
  @get(Place { rank: info_rank, index: sequence })
}

fn Records.open(edit self, text: Str) -> Reservation {
  if not @has_vacancy() { @evict(info_rank) }
  reservation = @reserve(info) else panic("the test left a slot")
  @write(reservation, text)
  reservation
}

fn Records.lost(self) -> Int { @settled(:debug) - @next }

fn Records.texts(self) -> List<Text> {
  first = @queues[info_rank].first
  List.filled_by(@next - first, i => @record(first + i).bytes().utf8_lossy())
}

test "an interrupted writer holds up nobody, and keeps its text" {
  var records = Records.new(3, 16)
  slow = records.open("slow")
  for n in 0..10 { expect records.commit(records.open("fast {n}")) == n }
  expect records.texts() == ["fast 8", "fast 9"]

  records.write(slow, " and done")
  expect records.commit(slow) == 10
  expect records.texts() == ["fast 8", "fast 9", "slow and done"]
}

test "a record is refused and counted when every slot is being written" {
  var records = Records.new(1, 16)
  first = records.open("a")
  expect records.reserve(info) is none and records.lost() == 1

  records.abandon(first)
  expect records.reserve(info) is not none and records.lost() == 2
}

test "an old reservation can't touch the record that has its slot" {
  var records = Records.new(1, 16)
  stale = records.open("a")
  _ = records.commit(stale)
  fresh = records.open("b")
  expect records.write(stale, "x") fails Closed {}
  expect records.commit(stale) fails Closed {}
  expect records.abandon(stale) fails Closed {}

  _ = records.commit(fresh)
  expect records.texts() == ["b"]
}

test "text that doesn't fit is cut between characters, and nothing follows the cut" {
  var records = Records.new(1, 4)
  long = records.open("90°°")
  _ = records.commit(long)
  expect records.texts() == ["90°"] and records.record(0).is_truncated

  split = records.open("100°")
  records.write(split, "C")
  _ = records.commit(split)
  expect records.texts() == ["100"] and records.record(1).is_truncated

  _ = records.commit(records.open("full"))
  expect records.texts() == ["full"] and not records.record(2).is_truncated
}

test "a character that came in two writes isn't cut in half either" {
  var records = Records.new(1, 4)
  reservation = records.open("100")
  for byte in "°".bytes { records.write(reservation, [byte]) }
  _ = records.commit(reservation)
  expect records.texts() == ["100"]
}

type Capacity = Int where 1 <= it <= 4
type Writer = Int where 0 <= it < 5
type Step = write(Writer) | commit(Writer) | abandon(Writer)

test "the storage agrees with a plain list" (capacity: Capacity, steps: List<Step>) {
  var records = Records.new(capacity, 4 * steps.size + 4)
  var drafts = Map<Writer, (Reservation, Text)>(), stored = List<Text>(), committed = 0, lost = 0
  for at, step in steps {
    match step {
      :write(writer) => if edit drafts.get(writer) is some(draft) {
        records.write(draft.0, "{at % 100},")
        draft.1.add("{at % 100},")
      } else if drafts.size == capacity {
        expect records.reserve(info) is none
        lost += 1
      } else {
        if drafts.size + stored.size == capacity { _ = stored.remove(0) }
        drafts[writer] = (records.open("{writer}:"), "{writer}:")
      }
      :commit(writer) => if drafts.swap_remove(writer) is some((reservation, text)) {
        expect records.commit(reservation) == committed
        committed += 1
        stored.push(text)
      }
      :abandon(writer) => if drafts.swap_remove(writer) is some((reservation, _)) {
        records.abandon(reservation)
        lost += 1
      }
    }

    expect records.texts() == stored and records.next == committed and records.lost() == lost
  }
}

type RecordSize = Int where 0 <= it <= 12

test "a record keeps as many whole characters as fit, however they're split into writes" (
  record_size: RecordSize,
  text: Text,
  write_size: Capacity,
) {
  var records = Records.new(1, record_size), kept = ""
  reservation = records.open("")
  for part in text.bytes.chunks(write_size) { records.write(reservation, part) }
  record = records.record(records.commit(reservation))

  for char in text.chars {
    if kept.size + char.utf8_size() > record_size { break }
    kept.push_char(char)
  }

  expect record.bytes() == kept.bytes and record.is_truncated == (kept != text)
}
