// Keeps CPUs from waiting for each other in a circle.
//
// While a context waits for a console, any owner that it interrupted can't run. So whoever waits
// for that owner is stuck behind it, and waits on several consoles could form a circle.
import ./context { Context }
import ./outlet { Outlet }

// Somebody is waiting for the first console, whose owner's CPU is waiting for the second.
spec fn is_stuck_behind(outlets: [Outlet], first: Int, second: Int) -> Bool {
  0 <= first < outlets.size
    and 0 <= second < outlets.size
    and outlets[second].duty.waiter is some(waiter)
    and outlets[first].duty.has_waiter_for(waiter.context.cpu)
}

// Each console in the chain is stuck behind the next, and the last is the first again.
pub spec fn is_deadlock(outlets: [Outlet], chain: [Size]) -> Bool {
  chain.size >= 2
    and chain[0] == chain[chain.size - 1]
    and every i in 1..chain.size { is_stuck_behind(outlets, chain[i - 1], chain[i]) }
}

// The console's owner is on a CPU that's waiting for some console.
pub spec fn has_waiting_owner(outlets: [Outlet], console: Int) -> Bool {
  outlets.get(console)?.duty.owner is some(owner) and any outlet in outlets {
    outlet.duty.waiter is some(waiter) and waiter.context.cpu == owner.context.cpu
  }
}

// Somebody who's at least as urgent as the context is waiting for an owner on its CPU.
pub spec fn is_cpu_awaited(outlets: [Outlet], context: Context) -> Bool {
  any outlet in outlets {
    outlet.duty.has_waiter_for(context.cpu) and outlet.duty.is_awaited_at(context.urgency)
  }
}

// Says whether the context may wait for the console. It could only close a circle if the owner's
// CPU is waiting, and its own is being waited for. Then those who wait for its own are sent away,
// unless one of them is at least as urgent as it is.
pub fn make_way(edit outlets: [Outlet], console: Size, context: Context) -> Bool {
  require console < outlets.size
  spec is_chained = has_waiting_owner(old outlets, console)

  claim result == not (is_chained and is_cpu_awaited(old outlets, context))
  claim every i, outlet in outlets {
    if result and is_chained and old outlets[i].duty.has_waiter_for(context.cpu) {
      identical(outlet, Outlet { ..old outlets[i], duty: old outlets[i].duty.without_waiter() })
    } else {
      identical(outlet, old outlets[i])
    }
  }

  owner = outlets[console].duty.owner else return true
  if not outlets.any(outlet => outlet.duty.waiter?.context.cpu == owner.context.cpu) { return true }

  has_rival = outlets.any(outlet => {
    outlet.duty.waiter_for(context.cpu) is some(waiter)
      and not context.urgency.outranks(waiter.urgency)
  })

  if has_rival { return false }
  for edit outlet in outlets { outlet.duty.dismiss_waiter_for(context.cpu) }
  true
}

// A circle needs a way into each of its consoles, and a way out.
pub proof fn closes_no_circle(before: [Outlet], after: [Outlet], console: Int, chain: [Size]) {
  require not is_deadlock(before, chain)
  require every first: Size {
    every second: Size {
      if first != console and second != console and is_stuck_behind(after, first, second) {
        is_stuck_behind(before, first, second)
      }
    }
  }

  require (every other: Size { not is_stuck_behind(after, other, console) })
    or (every other: Size { not is_stuck_behind(after, console, other) })
  claim not is_deadlock(after, chain)
}
