// Who is logging, and how much they may be asked to print.

pub type Urgency = background | task | interrupt | emergency | panic

// The claims about who may take a console compare these numbers, so they'd follow any reordering.
claim Int(Urgency.background)
  < Int(Urgency.task)
  < Int(Urgency.interrupt)
  < Int(Urgency.emergency)
  < Int(Urgency.panic)

pub fn Urgency.outranks(self, other: Urgency) -> Bool { Int(self) > Int(other) }

// Contexts on one CPU can only run by interrupting each other, so one never waits for another.
pub data Context { cpu: Size, urgency: Urgency }

pub type Allowance = Size where it >= 1

// The most bytes that a context of each urgency prints on a console in one turn.
pub data Allowances {
  background: Allowance = 256,
  task: Allowance = 64,
  interrupt: Allowance = 16,
  emergency: Allowance = 1024,
}

// No console could ever print this much.
pub const unlimited: Allowance = 1 << 56

pub fn Allowances.of(self, urgency: Urgency) -> Allowance {
  match urgency {
    :background => @background
    :task => @task
    :interrupt => @interrupt
    :emergency => @emergency
    :panic => unlimited
  }
}
