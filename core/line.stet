// What records, and reports of missed records, look like on a console.
import ./buffer { Buffer }
import ./records { Record }
import ./severity { Severity }

const escape_size = 4
const max_digits = 19
const hex_digits = "0123456789abcdef"

const report_size = 31 + 2 * max_digits  // The words and the numbers of the longest report.
const framing_size = 17 + max_digits     // All of a record's line apart from its text.

// A record could use these to forge a line, or to redraw the ones above it.
const control_bytes = ascii_set_where(byte => (byte < ' ' and byte != '\t') or byte == 0x7f)

// These say what's printed. They share nothing with the code below, which is proved to match them.

pub spec fn report_line(missed: Int, total: Int) -> [u8] {
  noun = if missed == 1 { " record, ".bytes } else { " records, ".bytes }
  "** missed ".bytes + decimal(missed) + noun + decimal(total) + " in all **\n".bytes
}

pub spec fn record_line(sequence: Int, severity: Severity, text: [u8], is_truncated: Bool) -> [u8] {
  ending = if is_truncated { " [truncated]\n".bytes } else { "\n".bytes }
  "#".bytes + decimal(sequence) + mark(severity) + " ".bytes + escaped(text) + ending
}

spec fn mark(severity: Severity) -> [u8] {
  match severity {
    :debug => "/D".bytes
    :info => []
    :warning => "/W".bytes
    :error => "/E".bytes
  }
}

spec fn escaped(text: [u8]) -> [u8] { text.flat_map(byte => escaped_byte(byte)) }

spec fn escaped_byte(byte: u8) -> [u8] {
  if byte == '\t' or (byte >= ' ' and byte != 0x7f) { return [byte] }
  ['\\', 'x', hex_digit(byte / 16), hex_digit(byte % 16)]
}

spec fn hex_digit(value: u8) -> u8 {
  require value < 16

  if value < 10 { '0' + value } else { 'a' + (value - 10) }
}

// No text can end its line early to forge another, or send the terminal an ASCII control byte.
pub proof fn record_is_one_line(
  sequence: Size,
  severity: Severity,
  text: [u8],
  is_truncated: Bool,
) {
  spec printed = record_line(sequence, severity, text, is_truncated)

  claim printed[0] == '#' and printed[printed.size - 1] == '\n'
  claim every byte in printed[..printed.size - 1] { byte == '\t' or (byte >= ' ' and byte != 0x7f) }
}

// Returns enough room for one report and one record.
pub fn max_size(record_size: Size) -> Size {
  require record_size <= Size.max_items()

  report_size + framing_size + escape_size * record_size
}

// The running total keeps a report that's repeated in a panic from being counted twice.
pub fn add_report(edit line: Buffer, missed: Size, total: Size) {
  proved require line.room() >= report_size
  claim line.bytes() == (old line).bytes() + report_line(missed, total)
  claim line.room() >= (old line).room() - report_size

  line.extend("** missed ")
  add_number(edit line, missed)
  line.extend(if missed == 1 { " record, " } else { " records, " })
  add_number(edit line, total)
  line.extend(" in all **\n")
}

pub fn add_record(edit line: Buffer, sequence: Size, record: Record) {
  proved require line.room() >= framing_size + escape_size * record.bytes().size
  claim line.bytes()
    == (old line).bytes()
      + record_line(sequence, record.grade.severity, record.bytes(), record.is_truncated)

  line.extend("#")
  add_number(edit line, sequence)
  match record.grade.severity {
    :debug => line.extend("/D ")
    :info => line.extend(" ")
    :warning => line.extend("/W ")
    :error => line.extend("/E ")
  }

  add_escaped(edit line, record.bytes())
  line.extend(if record.is_truncated { " [truncated]\n" } else { "\n" })
}

fn add_number(edit line: Buffer, number: Size) {
  proved require line.room() >= max_digits
  claim line.bytes() == (old line).bytes() + decimal(number)
  claim line.room() >= (old line).room() - max_digits

  proof number_reads_back(number, 0)  // It has at most 19 digits.
  var digits = [u8(0); max_digits], start = max_digits - 1, rest = number
  while rest >= 10 {
    invariant decimal(rest) + digits[start + 1..] == decimal(number)

    digits[start] = '0' + u8(rest % 10)
    start -= 1
    rest /= 10
  }

  digits[start] = '0' + u8(rest)
  line.extend(digits[start..])
}

fn add_escaped(edit line: Buffer, text: [u8]) {
  proved require line.room() >= escape_size * text.size
  claim line.bytes() == (old line).bytes() + escaped(text)
  claim line.room() >= (old line).room() - escape_size * text.size

  var rest = text
  while rest.find_in(control_bytes) is some(at) {
    invariant line.bytes() + escaped(rest) == (old line).bytes() + escaped(text)
    invariant (old line).room() - line.room() <= escape_size * (text.size - rest.size)

    byte = rest[at]
    proof escapes_first_control(rest, at)
    line.extend(rest[..at])
    line.extend(['\\', 'x', hex_digits[byte / 16], hex_digits[byte % 16]])
    rest = rest[at + 1..]
  }

  line.extend(rest)
}

proof fn plain_text_is_kept(text: [u8]) {
  require every byte in text { not control_bytes.has(byte) }
  claim escaped(text) == text
}

proof fn escapes_first_control(text: [u8], at: Int) {
  require 0 <= at < text.size, every i in 0..at { not control_bytes.has(text[i]) }
  claim escaped(text) == text[..at] + escaped_byte(text[at]) + escaped(text[at + 1..])

  plain_text_is_kept(text[..at])
}
