import system { FakeLog, FakeStdout }

test "the demo shows each way that a turn ends, a missed record and a seized console" {
  var stdout = FakeStdout.new()
  expect (with Console = edit stdout, Log = FakeLog.new() { main() }) == 0
  shown = stdout.out.utf8_lossy()
  for words in ["passed to waiter", "left to background", "taken over", "** missed", "** cut off"] {
    expect shown.contains(words)
  }

  // The panic stops the gearbox in both runs, and each table of delays has to say so.
  expect simulation.run(truck(endless_turns)).delays[5].is_cut_short
  expect shown.count("\nCut short by the panic: gearbox\n") == 2
}

test "the steering task's one line costs it 17 ms, where an unbounded turn costs over 200" {
  expect simulation.run(truck(short_turns)).delays[2].total == 16917us
  expect simulation.run(truck(endless_turns)).delays[2].total > 200ms
}
