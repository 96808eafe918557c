// What a simulated computer has, and what runs on it.
import ../anylog { Allowances, Severity, Urgency }

pub type Span = Duration where it >= 0s
pub type Count = Size where it >= 1

// When an interrupt sleeps, its handler returns, and it fires again after that time.
// A message's severity is :info, unless :log_at gives it another.
// :pause and :resume take no time, and name a console by its index in the scenario.
pub type Action =
  | work(Span)
  | sleep(Span)
  | log(Text)
  | log_at(Severity, Text)
  | emergency(Text)
  | panic(Text)
  | pause(Size)
  | resume(Size)

// A task keeps its CPU from other tasks until it sleeps or ends. An interrupt preempts tasks and
// interrupts of a lower level, but is masked while its CPU sends a chunk. An NMI can't be masked.
pub type Kind = task | interrupt(u8) | nmi

pub table urgency_of(kind: Kind) -> Urgency {
  :task                 => :task
  :interrupt(_) or :nmi => :interrupt
}

pub data Job {
  name: Text,
  kind: Kind = :task,
  cpu: Size = 0,
  start: Span = 0s,
  actions: List<Action>,
}

// A console, with a background task of its own that runs when its CPU has nothing else to do.
pub data Device {
  name: Text,
  byte_time: Span,
  chunk_size: Count = 4,
  allowances: Allowances = Allowances {},
  background_cpu: Size = 0,
  threshold: Severity = :debug,
}

pub data Scenario {
  cpus: Count = 1,
  capacity: Count = 64,
  record_size: Size = 120,
  store_time: Span = 5us,  // How long a record stays half written.
  patience: Span = 100ms,  // How long an ordinary logger waits for a console before it leaves.
  urgent_patience: Span = 100ms,  // The same for an emergency or a panic.
  consoles: List<Device>,
  jobs: List<Job>,
}

internal fn Scenario.patience_of(self, urgency: Urgency) -> Span {
  match urgency {
    :background | :task | :interrupt => @patience
    :emergency | :panic => @urgent_patience
  }
}

pub data NoSuchCpu { name: Text, cpu: Size }

NoSuchCpu is Shown {
  fn text(self) -> Text {
    "{@name} runs on CPU {@cpu}, which the scenario doesn't have"
  }
}

pub data NoSuchConsole { name: Text, console: Size }

NoSuchConsole is Shown {
  fn text(self) -> Text {
    "{@name} pauses or resumes console {@console}, which the scenario doesn't have"
  }
}

pub data RunTooLong {}

RunTooLong is Shown {
  fn text(self) -> Text {
    "the run's clock would reach the longest duration, which is 2^60 microseconds, or over 36,000 years"
  }
}

pub fn Scenario.validate(self) fails NoSuchCpu | NoSuchConsole {
  for job in @jobs {
    if job.cpu >= @cpus { fail NoSuchCpu { name: job.name, cpu: job.cpu } }
    for action in job.actions {
      if action is :pause(console) | :resume(console) and console >= @consoles.size {
        fail NoSuchConsole { name: job.name, console }
      }
    }
  }

  for device in @consoles {
    cpu = device.background_cpu
    if cpu >= @cpus { fail NoSuchCpu { name: device.name, cpu } }
  }
}
