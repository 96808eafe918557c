// What records, and reports of missed records, look like on a console.
import ./buffer { Buffer }
import ./records { Record }

const escape_size = 4
const hex_digits = "0123456789abcdef"

// This covers the fixed words of a report and a record, and three numbers of 19 digits.
const framing_size = 128

// A record could use these to forge a line, or to redraw the ones above it.
const control_bytes = ascii_set_where(byte => (byte < ' ' and byte != '\t') or byte == 0x7f)

// Returns enough room for one report and one record.
pub fn max_size(record_size: Size) -> Size { framing_size + escape_size * record_size }

// The running total keeps a report that's repeated in a panic from being counted twice.
pub fn add_report(edit line: Buffer, missed: Size, total: Size) {
  line.extend("** missed ")
  add_number(edit line, missed)
  line.extend(if missed == 1 { " record, " } else { " records, " })
  add_number(edit line, total)
  line.extend(" in all **\n")
}

pub fn add_record(edit line: Buffer, sequence: Size, record: Record) {
  line.extend("#")
  add_number(edit line, sequence)
  line.extend(" ")
  add_escaped(edit line, record.bytes())
  line.extend(if record.is_truncated { " [truncated]\n" } else { "\n" })
}

fn add_number(edit line: Buffer, number: Int) {
  number.write_digits(10, digit => line.extend([u8(digit)]))
}

fn add_escaped(edit line: Buffer, text: [u8]) {
  var rest = text
  while rest.find_in(control_bytes) is some(at) {
    byte = rest[at]
    line.extend(rest[..at])
    line.extend(['\\', 'x', hex_digits[byte / 16], hex_digits[byte % 16]])
    rest = rest[at + 1..]
  }

  line.extend(rest)
}
