import ./severity { Grade, Severity }

fn append(edit records: Records, text: [u8], severity: Severity = :info) {
  grade = Grade { severity }
  if not records.has_vacancy() { records.evict(grade.rank()) }
  reservation = records.reserve(grade) else panic("the test left a slot")
  records.write(reservation, text)
  _ = records.commit(reservation)
}

fn Cursor.print(edit self, records: Records, limit: Size = 10_000) -> Text {
  var out = List<u8>()
  while out.size < limit and @has_backlog(records) {
    @refill(records)
    out.push(@unsent()[0])
    @advance(1)
  }

  out.utf8_lossy()
}

test "each console has its own position, and its own count of what it missed" {
  var records = Records.new(2, 8), fast = Cursor.new(8, :debug), slow = Cursor.new(8, :debug)
  for n, text in ["a", "b", "c", "d", "e"] {
    append(edit records, text)
    expect fast.print(records) == "#{n} {text}\n"
  }

  expect slow.print(records) == "** missed 3 records, 3 in all **\n#3 d\n#4 e\n"
  expect fast.missed == 0 and slow.missed == 3
}

test "a record that's overwritten while it's being printed comes out whole" {
  var records = Records.new(1, 8), cursor = Cursor.new(8, :debug)
  append(edit records, "first")
  expect cursor.print(records, limit: 5) == "#0 fi"

  append(edit records, "second")
  append(edit records, "third")
  expect cursor.print(records) == "rst\n** missed 1 record, 1 in all **\n#2 third\n"
}

test "a lost record is reported once, even if no record follows it" {
  var records = Records.new(1, 8), cursor = Cursor.new(8, :debug)
  _ = records.reserve(Grade { severity: :info })
  for total in 1..=2 {
    expect records.reserve(Grade { severity: :info }) is none
    expect cursor.print(records) == "** missed 1 record, {total} in all **\n"
    expect not cursor.has_backlog(records)
  }
}

test "a flood doesn't reduce a console to printing only reports" {
  var records = Records.new(1, 8), cursor = Cursor.new(8, :debug), out = ""
  for _ in 0..200 {
    append(edit records, "flood")
    out.add(cursor.print(records, limit: 1))
  }

  expect out.count("flood") >= 4
}

test "a record can't forge a line" {
  var records = Records.new(1, 16), cursor = Cursor.new(16, :debug)
  append(edit records, "a\n** missed\t\r\n")
  expect cursor.print(records) == `#0 a\x0a** missed` + "\t" + `\x0d\x0a` + "\n"
}

test "the longest line fits" {
  var records = Records.new(1, 8), longest = Buffer.new(line.max_size(8))
  append(edit records, [u8(0x7f); 9], :error)
  line.add_report(edit longest, 1 << 56, 1 << 56)
  line.add_record(edit longest, 1 << 56, records.get(Place { rank: 3, index: 0 }))
  expect longest.bytes().ends_with(`\x7f`.repeat(8) + " [truncated]\n")
}

test "a report's numbers are written in decimal" (missed: Size) {
  total = each(Size(0), 9, 10, 99, 100, 1 << 56)
  var buffer = Buffer.new(line.max_size(0))
  line.add_report(edit buffer, missed, total)
  noun = if missed == 1 { "record" } else { "records" }
  expect buffer.bytes().utf8_lossy() == "** missed {missed} {noun}, {total} in all **\n"
}
