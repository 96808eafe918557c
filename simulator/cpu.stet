// Decides which context runs on one CPU.
import ./scenario { Kind }

pub const background_rank = 0
const nmi_rank = 258

pub fn rank_of(kind: Kind) -> Int {
  match kind {
    :task => 1
    :interrupt(level) => 2 + Int(level)
    :nmi => nmi_rank
  }
}

data Entry { id: Size, rank: Int, arrival: Int }

fn goes_first(a: Entry, b: Entry) -> Bool { (b.rank, a.arrival) < (a.rank, b.arrival) }

pub type Cpu {
  nested: List<Entry> = [],  // Each of these has preempted the one before it.
  ready: Heap<Entry> = Heap(),
  arrivals: Int = 0,
  pub logging_time: Duration = 0s,
}

pub fn Cpu.new() -> Cpu { Cpu {} }

pub fn Cpu.running(self) -> Size? { @nested.last()?.id }

pub fn Cpu.make_ready(edit self, id: Size, rank: Int) {
  @ready.push(Entry { id, rank, arrival: @arrivals }, goes_first)
  @arrivals += 1
}

// Starts the best of the ready contexts, if it outranks the one that's running.
pub fn Cpu.dispatch(edit self, is_masked: Bool) {
  best = @ready.peek() else return
  if is_masked and best.rank < nmi_rank { return }
  if @nested.last() is some(current) and current.rank >= best.rank { return }
  @nested.push(best)
  @ready.pop(goes_first)
}

pub fn Cpu.finish_running(edit self) { _ = @nested.pop() }
