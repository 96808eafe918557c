// How much a message matters.
import ./context { Context, Urgency }

pub type Severity = debug | info | warning | error

// The claims about thresholds compare these numbers, so they'd follow any reordering.
claim Int(Severity.debug) < Int(Severity.info) < Int(Severity.warning) < Int(Severity.error)

// How severe a record counts as. There's a rank for each severity, and one above them all.
pub const severity_count = 4
pub const rank_count = severity_count + 1

pub type Rank = Int where 0 <= it < rank_count

// The severity that a message was given, and whether it came from an emergency or a panic.
pub data Grade { severity: Severity = :info, is_urgent: Bool = false }

pub fn Grade.of(context: Context, severity: Severity) -> Grade {
  claim result.severity == severity
  claim result.is_urgent == (Int(context.urgency) >= Int(Urgency.emergency))

  Grade { severity, is_urgent: context.urgency is :emergency | :panic }
}

// An urgent record is above every other, whatever it was given, and level with other urgent ones.
pub spec fn Grade.is_below(self, other: Grade) -> Bool {
  not @is_urgent and (other.is_urgent or Int(@severity) < Int(other.severity))
}

pub fn Grade.rank(self) -> Rank {
  if @is_urgent { severity_count } else { Int(@severity) }
}

// Says whether a console with this threshold wants the record.
pub fn Grade.meets(self, threshold: Severity) -> Bool { @rank() >= Int(threshold) }
