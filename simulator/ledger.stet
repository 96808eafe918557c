// Keeps account of the time that logging costs each job. It has no say in what runs.
import ./cpu { priority_of }
import ./outcome { Delay }
import ./scenario { Scenario }
import ./stretch { Stretch, ends_without_logging }

// The ways to spend time on logging.
pub type Activity = storing | waiting | printing

// What has happened on one CPU so far.
type Timeline {
  stretches: List<Stretch> = [],  // These are in the order that they began.
  logging_time: Duration = 0s,
}

// A stretch's index in its timeline, and that timeline's logging_time when it began.
type OpenStretch { index: Size, earlier_logging: Duration }

type Account {
  cpu: Size,
  priority: Int,
  delay: Delay,
  stretch: OpenStretch? = none,  // It has one from each waking to the next sleep, or its end.
}

// There's an account for each job and a timeline for each CPU, in the scenario's order.
pub type Ledger { accounts: List<Account>, timelines: List<Timeline> }

pub fn Ledger.new(scenario: Scenario) -> Ledger {
  Ledger {
    accounts: scenario.jobs.map(job => Account {
      cpu: job.cpu,
      priority: priority_of(job.kind),
      delay: Delay { name: job.name },
    }),
    timelines: List.filled(scenario.cpus, Timeline {}),
  }
}

pub fn Ledger.begin_stretch(edit self, job: Size, now: Duration) {
  edit account = @accounts[job]
  edit timeline = @timelines[account.cpu]
  account.stretch = OpenStretch {
    index: timeline.stretches.size,
    earlier_logging: timeline.logging_time,
  }

  timeline.stretches.push(Stretch { job, priority: account.priority, start: now })
}

pub fn Ledger.end_stretch(edit self, job: Size, now: Duration) {
  edit account = @accounts[job]
  open = account.stretch.take() else panic("only a job that's awake goes to sleep")
  @timelines[account.cpu].stretches[open.index].end = now
}

pub fn Ledger.add_work(edit self, job: Size, span: Duration) {
  account = @accounts[job]
  open = account.stretch else panic("only a job that's awake works")
  @timelines[account.cpu].stretches[open.index].work += span
}

// Any logging on a CPU can hold up the jobs there, even a background task's.
pub fn Ledger.add_cpu_logging(edit self, cpu: Size, span: Duration) {
  @timelines[cpu].logging_time += span
}

// A job that's cut short may still finish its chunk, but its figures stop at the panic.
pub fn Ledger.add_job_logging(edit self, job: Size, activity: Activity, span: Duration) {
  edit delay = @accounts[job].delay
  if delay.is_cut_short { return }
  match activity {
    :storing => delay.storing += span
    :waiting => delay.waiting += span
    :printing => delay.printing += span
  }
}

// A stretch that a panic stops has no end to compare, so it's charged for all of its CPU's logging
// since it began.
pub fn Ledger.cut_others_short(edit self, panicking_job: Size) {
  for job, edit account in @accounts {
    if job == panicking_job { continue }
    open = account.stretch else continue
    account.delay.charge(@timelines[account.cpu].logging_time - open.earlier_logging)
    account.delay.is_cut_short = true
  }
}

// Returns each job's delay, once the run is over. Each stretch that ended is charged for how much
// later that was than it would have been without logging.
pub fn Ledger.delays(self) -> List<Delay> {
  var delays = @accounts.map(account => account.delay)
  for timeline in @timelines {
    ideal_ends = ends_without_logging(timeline.stretches)
    for index, stretch in timeline.stretches {
      if stretch.end is some(end) { delays[stretch.job].charge(end - ideal_ends[index]) }
    }
  }

  delays
}
