// Decides which context runs on one CPU.
import ./scenario { Kind }

pub const background_priority = 0
const nmi_priority = 258

pub fn priority_of(kind: Kind) -> Int {
  match kind {
    :task => 1
    :interrupt(level) => 2 + Int(level)
    :nmi => nmi_priority
  }
}

data Entry { id: Size, priority: Int, arrival: Int }

fn goes_first(a: Entry, b: Entry) -> Bool { (b.priority, a.arrival) < (a.priority, b.arrival) }

pub type Cpu {
  nested: List<Entry> = [],  // Each of these has preempted the one before it.
  ready: Heap<Entry> = Heap(),
  arrivals: Int = 0,
}

pub fn Cpu.new() -> Cpu { Cpu {} }

pub fn Cpu.running(self) -> Size? { @nested.last()?.id }

pub fn Cpu.make_ready(edit self, id: Size, priority: Int) {
  @ready.push(Entry { id, priority, arrival: @arrivals }, goes_first)
  @arrivals += 1
}

// Starts the best of the ready contexts, if its priority is above that of the one that's running.
pub fn Cpu.dispatch(edit self, is_masked: Bool) {
  best = @ready.peek() else return
  if is_masked and best.priority < nmi_priority { return }
  if @nested.last() is some(current) and current.priority >= best.priority { return }
  @nested.push(best)
  @ready.pop(goes_first)
}

pub fn Cpu.finish_running(edit self) { _ = @nested.pop() }
