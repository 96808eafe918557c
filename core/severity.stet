// How much a message matters.
import ./context { Context }

pub type Severity = debug | info | warning | error

// The severity that a message was given, and whether it came from an emergency or a panic.
pub data Grade { severity: Severity = :info, is_urgent: Bool = false }

pub fn Grade.of(context: Context, severity: Severity) -> Grade {
  Grade { severity, is_urgent: context.urgency is :emergency | :panic }
}
