// A truck's onboard computer, with a slow diagnostic port and a fast flight recorder. The tire
// sensors flood the log, the brakes have an emergency, and at last the watchdog panics.
import simulation { Action, Allowances, Device, Job, Scenario }

const short_turns = Allowances { task: 16 }

const endless_turns = Allowances {
  background: 1 << 30,
  task: 1 << 30,
  interrupt: 1 << 30,
  emergency: 1 << 30,
}

fn truck(allowances: Allowances) -> Scenario {
  tire_reports = List.filled_by(10, n => Action.log("tires: wheel {n + 1} at {820 - 3 * n} kPa"))
  Scenario {
    cpus: 2,
    capacity: 4,
    patience: 5ms,
    consoles: [
      Device { name: "recorder", byte_time: 10us },
      Device { name: "diagnostic", byte_time: 1042us, allowances },  // This is 9600 baud.
    ],
    jobs: [
      Job { name: "engine", actions: [:work(1ms), :log("engine: started"), :work(2ms)] },
      Job { name: "cruise", cpu: 1, start: 16ms, actions: [:log("cruise: set to 85 km/h")] },
      Job { name: "steering", start: 100ms, actions: [:log("steering: calibrated"), :work(1ms)] },
      Job { name: "tires", cpu: 1, start: 101ms, actions: tire_reports },
      Job {
        name: "brakes",
        kind: :interrupt(2),
        cpu: 1,
        start: 330ms,
        actions: [:emergency("brakes: air pressure lost")],
      },
      Job { name: "gearbox", start: 900ms, actions: [:log("gearbox: shifting down to 6th")] },
      Job {
        name: "watchdog",
        kind: :nmi,
        start: 910ms,
        actions: [:panic("panic: watchdog expired")],
      },
    ],
  }
}

fn main() {
  Console.print(simulation.run(truck(short_turns)).text())

  Console.print("\nDelays in ms if turns on the diagnostic port were unbounded")
  unbounded = simulation.run(truck(endless_turns))
  Console.print("{unbounded.delays_table()}{unbounded.cut_short_line()}".trim_end())
}
