// Works out when a CPU's jobs would have got their work done if logging took no time.
import ./cpu { Cpu }

// The time from a job's waking to its next sleep, or its end.
pub data Stretch {
  job: Size,
  priority: Int,
  start: Duration,
  work: Duration = 0s,
  end: Duration? = none,  // It never gets one if another job's panic cuts it short.
}

// Schedules one CPU's stretches again with only their work to do, and returns when each one ends.
// They have to be in the order that they woke.
pub fn ends_without_logging(stretches: [Stretch]) -> List<Duration> {
  var cpu = Cpu.new(), now = 0s, woken = 0
  var work_left = stretches.map(stretch => stretch.work), ends = List.filled(stretches.size, 0s)
  loop {
    // As in the run itself, a job that wakes just as another's work is done can still preempt it.
    while stretches.get(woken) is some(stretch) and stretch.start <= now {
      cpu.make_ready(woken, stretch.priority)
      woken += 1
    }

    cpu.dispatch(is_masked: false)
    next_start = stretches.get(woken)?.start
    index = cpu.running() else {
      now = next_start else return ends
      continue
    }

    if next_start is some(start) and start - now <= work_left[index] {
      work_left[index] -= start - now
      now = start
    } else {
      now += work_left[index]
      ends[index] = now
      cpu.finish_running()
    }
  }
}
