// What a simulated run shows. Times are measured from its start.
import unicode
import ../anylog { Ending, Urgency }

// A line of a console's output, and when its last byte went out.
pub data Line { time: Duration, text: Text }

// A turn in which at least one chunk was begun.
pub data TurnTaken { time: Duration, name: Text, urgency: Urgency, bytes: Size, ending: Ending }

pub data Output {
  name: Text,
  lines: List<Line> = [],
  turns: List<TurnTaken> = [],
  missed: Size = 0,
  skipped: Size = 0,

  // These are as of the run's end, when only a paused console can have a backlog.
  is_paused: Bool = false,
  has_backlog: Bool = false,
}

// The time that logging cost a job.
pub data Delay {
  name: Text,
  storing: Duration = 0s,
  waiting: Duration = 0s,
  printing: Duration = 0s,

  // A stretch runs from the job's waking to its next sleep, or its end. This is the sum of how much
  // later each one ended than it would have if logging took no time.
  total: Duration = 0s,

  // The most that it lost in one stretch.
  worst: Duration = 0s,

  // Another job's panic cut one of its stretches short, so these figures may be too low.
  is_cut_short: Bool = false,
}

internal fn Delay.charge(edit self, lost: Duration) {
  @total += lost
  @worst = max(@worst, lost)
}

pub fn Delay.held_up(self) -> Duration { @total - @storing - @waiting - @printing }

// The consoles and the jobs are in the same order as in the scenario. `panicked` names the job
// whose panic ended the run, and the delays of the other jobs stop at that moment.
pub data Run {
  consoles: List<Output>,
  delays: List<Delay>,
  elapsed: Duration,
  panicked: Text? = none,
}

// Returns each console's lines and turns, and then the delays.
pub fn Run.text(self) -> Text {
  var sections = List<Text>()
  for output in @consoles {
    skipped = if output.skipped > 0 { "Skipped: {output.skipped}\n" } else { "" }
    sections.push("Console {output.name}\n{output.lines_table()}{skipped}{output.paused_line()}")
    sections.push("Turns on {output.name}\n{output.turns_table()}")
  }

  sections.push("Delays in ms\n{@delays_table()}{@cut_short_line()}")
  cause = if @panicked is some(name) { " in a panic by {name}" } else { "" }
  sections.push("Ended at {milliseconds(@elapsed)} ms{cause}.")
  sections.join("\n")
}

// This doesn't use unicode.format_table, which would drop or replace some of a line's characters.
pub fn Output.lines_table(self) -> Text {
  times = @lines.map(line => milliseconds(line.time))
  width = times.map(time => time.size).max() else 0
  var text = "{"ms".pad_start(width)}  line\n"
  for index, line in @lines {
    text.add("{times[index].pad_start(width)}  {escaped(line.text)}\n")
  }

  text
}

fn Output.paused_line(self) -> Str {
  if not @is_paused { return "" }
  if @has_backlog { "Still paused, with more to print.\n" } else { "Still paused.\n" }
}

pub fn Output.turns_table(self) -> Text {
  rows = @turns.map(turn => {
    ending = turn.ending.name.replace("_", " ")
    [milliseconds(turn.time), turn.name, turn.urgency.name, "{turn.bytes}", ending].list()
  })

  table_of(["ms", "who", "urgency", "bytes", "ending"], rows, [:right, :left, :left, :right])
}

pub fn Run.delays_table(self) -> Text {
  rows = @delays.map(delay => {
    spans = [
      delay.storing,
      delay.waiting,
      delay.printing,
      delay.held_up(),
      delay.total,
      delay.worst,
    ]
    [delay.name].list() + spans.map(milliseconds)
  })

  header: List<Text> = ["job", "storing", "waiting", "printing", "held up", "total", "worst"]
  table_of(header, rows, [:left, :right, :right, :right, :right, :right, :right])
}

// Returns the line that should follow the table of delays, or "" if none was cut short.
pub fn Run.cut_short_line(self) -> Text {
  names = @delays.filter(delay => delay.is_cut_short).map(delay => delay.name)
  if names.is_empty() { "" } else { "Cut short by the panic: {escaped(names.join(", "))}\n" }
}

fn table_of(header: List<Text>, rows: List<List<Text>>, alignments: [unicode.Align]) -> Text {
  unicode.format_table([header] + rows, alignments)
}

// Shows each character that's unsafe to print by its code, apart from tab.
fn escaped(text: Str) -> Text {
  var shown = ""
  for character in text.chars {
    if character.is_unsafe_to_print() and character != '\t' {
      shown.add("\\u\{{Int(character).hex(1)}}")
    } else {
      shown.push_char(character)
    }
  }

  shown
}

fn milliseconds(span: Duration) -> Text { "{span.ms()}.{(span.micros() % 1000).zero_pad(3)}" }
