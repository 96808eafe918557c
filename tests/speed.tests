// Checks that the log's work doesn't grow with its size.
import anylog { Allowances, Context, KernelLog }

// If storing or finding a line went through the other records, this would take some 10^10 steps.
test "a large log is as quick, with old errors to keep and chatter to skip" {
  (capacity, task) = (200_000, Context { cpu: 0, urgency: :task })
  var log = KernelLog.new(capacity, 0, [Allowances {}, Allowances {}], [:warning, :debug])
  for _ in 0..capacity / 2 { log.append(task, "", :error) }
  for _ in 0..capacity * 2 { log.append(task, "", :debug) }
  while log.has_backlog(0) {
    log.print(0, task, _ => {})
    log.append(task, "", :debug)
  }

  // Each of these adds to what lies between the console and its next line.
  for _ in 0..capacity {
    log.append(task, "", :debug)
    expect log.request_turn(0, task) is none
  }

  log.append(task, "", :warning)
  log.print(0, task, _ => {})
  expect log.printed(0) == capacity / 2 + 1 and log.missed(0) == 0
}
