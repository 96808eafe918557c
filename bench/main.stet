// Times the log's own work with a console that takes no time, and then a long simulated run.
import anylog { Allowances, Context, KernelLog }
import simulation { Action, Device, Job, Scenario }

const message = "engine: coolant at 92 C, oil at 410 kPa, 1450 rpm, load 63 percent"
const message_count = 5_000_000

fn time_messages(label: Str, is_printed: Bool) {
  var log = KernelLog.new(4096, 120, [Allowances { task: 256 }]), bytes_sent = 0
  context = Context { cpu: 0, urgency: :task }
  start = Clock.monotonic()
  for _ in 0..message_count {
    log.append(context, message)
    if is_printed {
      log.print(0, context, chunk => { bytes_sent += chunk.size })
    }
  }

  nanoseconds = (Clock.monotonic() - start).micros() * 1000 / message_count
  Console.print("{label}: {nanoseconds} ns a message, {bytes_sent} bytes sent")
}

fn time_simulation() {
  jobs = List.filled_by(100_000, n => Job {
    name: "job {n}",
    kind: if n % 3 == 0 { :task } else { :interrupt(u8(n % 5)) },
    cpu: n % 8,
    start: n * 50ms,
    actions: List.filled(10, Action.log(message)),
  })

  consoles = [Device { name: "serial", byte_time: 87us }].list()
  start = Clock.monotonic()
  run = simulation.run(Scenario { cpus: 8, consoles, jobs })
  Console.print(
    "simulating a million messages: {Clock.monotonic() - start}, {run.consoles[0].missed} missed"
  )
}

fn main() {
  time_messages("storing", is_printed: false)
  time_messages("storing and printing", is_printed: true)
  time_simulation()
}
