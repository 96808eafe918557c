// What a simulated run shows. Times are measured from its start.
import ../anylog { Ending, Urgency }

// A line of a console's output, and when its last byte went out.
pub data Line { time: Duration, text: Text }

// A turn in which at least one chunk was begun.
pub data TurnTaken { time: Duration, name: Text, urgency: Urgency, bytes: Size, ending: Ending }

pub data Output {
  name: Text,
  lines: List<Line> = [],
  turns: List<TurnTaken> = [],
  missed: Size = 0,
}

// The time that logging cost a job.
pub data Delay {
  name: Text,
  storing: Duration = 0s,
  waiting: Duration = 0s,
  printing: Duration = 0s,

  // This adds the time that the job was ready while its CPU was logging for somebody else.
  total: Duration = 0s,

  // The most that it lost between waking and going back to sleep.
  worst: Duration = 0s,
}

pub fn Delay.held_up(self) -> Duration { @total - @storing - @waiting - @printing }

// The consoles and the jobs are in the same order as in the scenario. `panicked` names the job
// whose panic ended the run, and the delays of the other jobs stop at that moment.
pub data Run {
  consoles: List<Output>,
  delays: List<Delay>,
  elapsed: Duration,
  panicked: Text? = none,
}
