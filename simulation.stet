// Runs tasks and nested interrupts on a simulated computer with slow consoles, and shows what was
// printed and how long each of them was delayed. The same scenario always gives the same run.

pub module

import ./anylog
import ./simulator/machine
import ./simulator/outcome
import ./simulator/scenario as scenarios

pub type Urgency = anylog.Urgency
pub type Severity = anylog.Severity
pub type Allowance = anylog.Allowance
pub type Allowances = anylog.Allowances
pub type Ending = anylog.Ending

pub type Span = scenarios.Span
pub type Count = scenarios.Count
pub type Action = scenarios.Action
pub type Kind = scenarios.Kind
pub type Job = scenarios.Job
pub type Device = scenarios.Device
pub type Scenario = scenarios.Scenario
pub type NoSuchCpu = scenarios.NoSuchCpu
pub type NoSuchConsole = scenarios.NoSuchConsole
pub type RunTooLong = scenarios.RunTooLong

pub type Line = outcome.Line
pub type TurnTaken = outcome.TurnTaken
pub type Output = outcome.Output
pub type Delay = outcome.Delay
pub type Run = outcome.Run

// Runs until every job has ended and every console has caught up or is paused, or until a panic has
// printed. It's refused if its clock would reach the longest Duration first.
pub fn run(scenario: Scenario) -> Run fails NoSuchCpu | NoSuchConsole | RunTooLong {
  scenario.validate()
  machine.run(scenario) catch e {
    if e is RunTooLong(refusal) { fail refusal }
    panic("the simulator misused the log: {e}")
  }
}
