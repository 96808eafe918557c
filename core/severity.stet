// How much a message matters.
import ./context { Context }

pub type Severity = debug | info | warning | error

// How severe a record counts as. There's a rank for each severity, and one above them all.
pub const rank_count = 5

pub type Rank = Int where 0 <= it < rank_count

// The severity that a message was given, and whether it came from an emergency or a panic.
pub data Grade { severity: Severity = :info, is_urgent: Bool = false }

pub fn Grade.of(context: Context, severity: Severity) -> Grade {
  Grade { severity, is_urgent: context.urgency is :emergency | :panic }
}

pub fn Grade.rank(self) -> Rank {
  claim result
    == if @is_urgent {
      4
    } else {
      match @severity {
        :debug => 0
        :info => 1
        :warning => 2
        :error => 3
      }
    }

  if @is_urgent { rank_count - 1 } else { Int(@severity) }
}
