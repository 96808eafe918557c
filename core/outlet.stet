// All that the log keeps for one console.
import ./context { Allowances }
import ./cursor { Cursor }
import ./duty { Duty }

pub data Outlet {
  allowances: Allowances,
  cursor: Cursor,
  duty: Duty = Duty.new(),
  is_paused: Bool = false,
}
