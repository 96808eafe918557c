# anylog
A kernel log that takes messages from tasks and nested interrupts, shares out the chore of printing them, and lets a panic take over safely. It comes with a simulator that shows what each console printed, and how long each task was delayed.

    stet add PATH/TO/THIS/FOLDER truck/anylog
    stet build demo/main.stet -o tmp/demo && tmp/demo

In the demo, a truck's steering task logs one line to a 9600 baud port just before the tire sensors flood it. That costs it 17 ms, where a turn with no limit would cost 233 ms.

## How it works
- **Records** go in a fixed number of slots. One is reserved, written and then committed, and only then gets its number, so an interrupted writer holds up nobody. A full log overwrites a record that no console needs, or else the oldest of the least severe.
- **A message has a severity:** `:debug`, `:info`, `:warning` or `:error`. One from an emergency or a panic counts as more severe than any of those.
- **Each console** has its own position, and skips the records below its threshold. It prints `** missed 2 records, 3 in all **` if it loses any that it wanted.
- **Whoever logs takes a turn** at printing, of at most their allowance in bytes. Then the console passes to a logger that's waiting, or is left to a background task. The next owner carries on from the same byte.
- **A more urgent context takes over** at a safe point, which is any moment between two chunks. From least to most urgent, they are `:background`, `:task`, `:interrupt`, `:emergency` and `:panic`. All interrupts and NMIs are equally urgent, so one that can't wait should raise an emergency.
- **A turn can give up** if its device fails. Its chunk counts as not sent, and is left to whoever prints next.
- **A console can be paused** while its wire is borrowed. It then gives no turn, even to an emergency, and carries on from the same byte when it's resumed.
- **A panic** shuts out everyone else and has no allowance. As a last resort it can seize a console in the middle of a chunk, and then prints that line again. It prints on a paused console too.

## Using the log
Each call is one short step, and other contexts may run between any two. The package has no atomics, so on real hardware it's up to you to keep two steps from overlapping. The slow part, sending the bytes, happens between steps.

```stet
import truck/anylog { Allowances, Context, KernelLog }

fn main() {
  // There's room for 64 records of 120 bytes, and one console.
  var log = KernelLog.new(64, 120, [Allowances { task: 16 }])
  task = Context { cpu: 0, urgency: :task }

  reservation = log.reserve(task)
  log.write(reservation, "oil pressure ")
  log.append(Context { cpu: 0, urgency: :interrupt }, "timer tick")  // An interrupt cuts in.
  log.write(reservation, "is low")
  log.commit(reservation)

  var uart = List<u8>()
  if log.request_turn(0, task) is some(turn) {
    while log.begin_chunk(turn, 4) is :send {
      uart.extend(log.chunk(turn))
      log.end_chunk(turn)  // This is a safe point.
    }

    log.leave(turn)  // If begin_chunk says :wait, you may try again instead.
  }

  Console.print("the task sent {uart.size} bytes")

  // This is the background task. `print` takes a whole turn in one call.
  while log.needs_background(0) {
    log.print(0, Context { cpu: 0, urgency: :background }, bytes => uart.extend(bytes))
  }

  Console.print(uart.utf8_lossy().trim_end())
}
```
```text
the task sent 16 bytes
#0 timer tick
#1 oil pressure is low
```

Put a limit on how long you try again after `:wait`, and then `leave`. An owner that has hung, or is held up by an interrupt, keeps its console meanwhile. This matters most in a panic.

To panic, get a context from `start_panic(cpu)`, log with it, and request a turn on each console. If one still `has_backlog` after that, stop the other CPUs and get its turn from `seize`. Print like this after each message, since a panic's own lines can be overwritten when the log fills up.

## When a device fails
A turn can't `leave` in the middle of a chunk, and `end_chunk` would say that the chunk went out. So call `give_up`. The turn is then over, and the console passes on as it does when an owner leaves.

```stet
import truck/anylog { Allowances, Context, KernelLog }

type DeviceError {}

// This one fails once it has taken eight bytes.
fn send(edit uart: List<u8>, bytes: [u8]) {
  if uart.size >= 8 { fail DeviceError {} }
  uart.extend(bytes)
}

fn main() {
  var log = KernelLog.new(8, 120, [Allowances {}]), uart = List<u8>()
  task = Context { cpu: 0, urgency: :task }
  log.append(task, "brake not safe")
  turn = log.request_turn(0, task) else return
  while log.begin_chunk(turn, 4) is :send {
    send(edit uart, log.chunk(turn)) catch _ {
      log.give_up(turn)
      break
    }

    log.end_chunk(turn)
  }

  Console.print(uart.utf8_lossy())

  // The device works again by the time that the background task runs.
  while log.needs_background(0) {
    log.print(0, Context { cpu: 0, urgency: :background }, bytes => uart.extend(bytes))
  }

  Console.print(uart.utf8_lossy().trim_end())
}
```
```text
#0 brake
#0 brake not safe
```

Whoever prints next begins at the chunk's first byte, so **a device that took part of the chunk gets that part again.** A turn with no chunk in flight that gives up just leaves, and one that's already over changes nothing. It works on a paused console and in a panic too, though a panic that gives up has to ask for another turn itself.

The log doesn't remember the error, so a background task that keeps giving up keeps being called for. Have it sleep between tries, or pause the console. `print` can't give up, so take the turn step by step on a device that can fail.

## A slow console beside a fast one
Here the flight recorder takes everything, and the 9600 baud port only what's at least a warning. The chatter costs the port nothing, and overwrites older chatter before it would a warning that's still needed.

```stet
import truck/anylog { Allowances, Context, KernelLog }

fn main() {
  // The recorder is console 0, and the port is console 1. There's only room for three records.
  var log = KernelLog.new(3, 120, [Allowances {}, Allowances {}], thresholds: [:debug, :warning])
  task = Context { cpu: 0, urgency: :task }

  log.append(task, "oil low", :warning)
  for _ in 0..200 { log.append(task, "wheel speed", :debug) }
  log.append(Context { cpu: 0, urgency: :emergency }, "skid")

  for console, name in ["recorder", "port"] {
    var sent = List<u8>()
    while log.needs_background(console) {
      log.print(console, Context { cpu: 0, urgency: :background }, bytes => sent.extend(bytes))
    }

    Console.print("The {name} skipped {log.skipped(console)}, and printed:")
    Console.print(sent.utf8_lossy().trim_end())
  }
}
```
```text
The recorder skipped 0, and printed:
** missed 199 records, 199 in all **
#0/W oil low
#200/D wheel speed
#201 skid
The port skipped 200, and printed:
#0/W oil low
#201 skid
```

`reserve` and `append` take a severity, which is `:info` if you give none. A line is marked `/D`, `/W` or `/E` after its number, unless it's info. A console that's past the end of `thresholds` has `:debug`.

A logger should only ask for a turn where `log.wants(console, context, severity)`, or it may be handed somebody else's lines. It should ask there even if the log was full, since that console has a missed record to report.

## Borrowing a console's wire
A log line would spoil a calibration download on the same wire. So pause the console, and start the download once it's *quiet*: paused, with no chunk in flight.

```stet
import truck/anylog { Allowances, Context, KernelLog }

fn main() {
  var log = KernelLog.new(8, 120, [Allowances {}]), wire = List<u8>()
  task = Context { cpu: 0, urgency: :task }
  log.append(task, "hello")
  turn = log.request_turn(0, task) else return
  _ = log.begin_chunk(turn, 4)

  log.pause(0)  // Another CPU wants the wire, in the middle of the task's chunk.
  Console.print("quiet: {log.is_quiet(0)}")
  wire.extend(log.chunk(turn))
  log.end_chunk(turn)  // The task's turn ends here.
  Console.print("quiet: {log.is_quiet(0)}")

  wire.extend("[download]")
  log.resume(0)
  while log.needs_background(0) {
    log.print(0, Context { cpu: 0, urgency: :background }, bytes => wire.extend(bytes))
  }

  Console.print(wire.utf8_lossy().trim_end())
}
```
```text
quiet: false
quiet: true
#0 h[download]ello
```

`pause` and `resume` never wait, and `is_paused` says which came last. They don't nest, so one `resume` undoes any number of pauses. After it, wake the background task if the console `needs_background`. Don't wait for `is_quiet` in a context that may have interrupted the owner, since its chunk couldn't end.

A paused console still needs its records, and misses those that a full log overwrites. **A panic ignores the pause,** since its message has to reach every console. So a download can't count on the wire once the log `is_panicking`, even if the console is quiet.

## Simulating a computer
```stet
import truck/anylog/simulation { Device, Job, Scenario }

fn main() {
  run = simulation.run(Scenario {
    cpus: 2,
    consoles: [Device { name: "serial", byte_time: 1ms }],
    jobs: [
      Job { name: "engine", actions: [:work(2ms), :log("engine started")] },
      Job { name: "abs", kind: :interrupt(1), cpu: 1, start: 5ms, actions: [:emergency("skid")] },
    ],
  })

  Console.print(run.text())
}
```
```text
Console serial
    ms  line
20.005  #0 engine started
28.005  #1 skid

Turns on serial
   ms  who     urgency    bytes  ending
2.005  engine  task           4  taken over
6.005  abs     emergency     22  caught up

Delays in ms
job     storing  waiting  printing  held up   total   worst
engine    0.005    0.000     4.000    0.000   4.005   4.005
abs       0.005    1.000    22.000    0.000  23.005  23.005

Ended at 28.005 ms.
```
A job is a `:task`, an `:interrupt(level)` or an `:nmi`, and its actions are `:work`, `:sleep`, `:log`, `:log_at(severity, text)`, `:emergency`, `:panic`, `:pause(console)` and `:resume(console)`. A device can have a `threshold`, and if it skips any records, a line such as `Skipped: 5` follows its own. If it ends the run paused, next comes `Still paused.`, or `Still paused, with more to print.` if it has a backlog. The same figures are in `run.consoles` and `run.delays`. simulator/scenario.stet lists the settings. `run` fails with `NoSuchCpu` or `NoSuchConsole` if the scenario names one that it doesn't have.

In a console's lines, the run's text keeps a tab, and shows any other character that's unsafe to print by its code, as `\u{9b}` or `\u{200f}`. A console's `lines` have the characters themselves.

A scenario's `urgent_patience` limits each wait of an emergency or a panic, and its `patience` limits everybody else's. Both are 100 ms by default. Keep `urgent_patience` longer than a chunk takes, or an emergency may leave before it can take over, and a panic may cut a line off.

A run has to end before the longest duration, which is 2^60 microseconds, or over 36,000 years. `run` fails with `RunTooLong` if its clock would reach that. A patience or a piece of work may be that long, if the clock never gets there.

A *stretch* is the time from a job's waking to its next sleep, or its end. Its delay is how much later it ends than it would if logging took no time, while every job woke at the same moments and in the same order, did the same work, and was scheduled by the same rules. "Total" is the sum of those delays, and "worst" is the largest. "Held up" is what's left of the total after the job's own storing, waiting and printing. A stretch that another job's panic cuts short is charged for its CPU's logging from its waking until the panic. **That job's figures may be too low,** so its delay `is_cut_short`, and the table is followed by a line such as `Cut short by the panic: a, b`.

## What's proved, and what's tested
The claims are beside the code, and proved.stet has those about several calls. They hold for any order of steps, as long as no two steps overlap. A console *needs* a record that it wants and hasn't begun to print, and its *backlog* is all that it has left to print.

`print` is only partly proved. It's proved to get through as much of its console's backlog as its allowance covers, or else to change nothing. That it hands those bytes to your function is only tested, and that it leaves the other consoles alone isn't proved. Its proofs only cover the functions that this package passes to it, and not yours.

**Records**
- A committed record has the text that `append` or its writes gave it, and the severity that it was reserved with. It's marked as truncated exactly when the text didn't fit. It then loses only what didn't fit, and any character that would be cut in two. Finding that character is only tested.
- A record never changes once it's committed, and a closed reservation never opens again.
- Only a full log overwrites a record, and only one for each message. It picks one that no console needs, or if there's none, the oldest of the least severe. So a needed record is never lost while the log keeps a committed one that's less severe or isn't needed. The new message doesn't count in that choice: even one that no console wants can overwrite an error.
- A message is only refused when every slot is being written, or in somebody else's panic.

**What a console prints**
- Each chunk is the next bytes of the console's backlog: the rest of its line, a report of exactly what it has missed, and then the line of each stored record that it wants, in order and with its mark. So a half-written record is never printed, and a line that's begun is finished even if its record is overwritten.
- No text can put a newline in its line, or any other ASCII control byte but tab. Bytes above 0x7f are printed as they are, even Unicode's own controls.
- A chunk that's given up stays at the front of the backlog, so none of its bytes are lost.
- Nothing else is repeated unless a console is seized with a chunk in flight. Then it says that it was cut off, and prints that line again, with any report that was in front of it.
- A console wants exactly the messages that are at least as severe as its threshold, and all those from an emergency or a panic. Any other message adds one to its count of skipped records, and doesn't give it a backlog.
- Once a console has caught up, its counts of printed and missed records add up to all the messages that it wanted. With the skipped ones, they add up to all that were logged.
- No count includes a message that's still being written, or one that was refused because of somebody else's panic.

**Turns**
- Outside a panic, a turn is never given more bytes than its allowance, whatever other contexts do meanwhile.
- A context that asks for a busy console takes it at once exactly when it's more urgent than the owner, the owner is at a safe point, and no panic or pause has shut it out. No step passes a console from its owner to a less urgent context, and only a panic takes one in the middle of a chunk.
- Nobody waits for a context on their own CPU, or for a more urgent one, and CPUs never wait for each other in a circle, however many consoles the log has.
- A waiter is only sent away by a more urgent context, a panic or a pause, or when nothing is left to print. A more urgent context does get the waiter's place, unless it's shut out by a panic or a pause, is on the owner's CPU, or might close a circle by waiting.
- `end_chunk` reports an ending exactly when the turn is over.
- When an owner uses up its allowance, leaves or gives up, and there's more to print, the console passes to its waiter, or else is free.
- Any turn can give up at any time, and is then over. If it owned the console, no chunk is left in flight, so a paused console is quiet. If it didn't, the owner and its chunk are left alone.
- Outside a panic, a free, unpaused console with a backlog calls for the background task and is given to whoever asks. If nothing else runs meanwhile, the background task's loop ends with nothing left to print. It's still up to you to wake that task, and to have each turn go on, leave or give up.

**Pauses**
- A console starts unpaused, and only `pause` and `resume` change that. Neither touches the records, another console or the backlog, so a resumed console carries on from the same byte, and reports exactly what it missed. Pausing a paused console, or resuming an unpaused one, changes nothing.
- Nobody but a panic gets a turn on a paused console or waits for it, and it doesn't call for the background task. Outside a panic, no turn from before a pause begins another chunk on that console, even after it's resumed. In a panic, pausing and resuming end no turn or wait.
- A console is quiet exactly when it's paused and no turn is sending on it. Outside a panic, it then stays quiet, at the same byte, until it's resumed.

**Panics**
- Once a panic has begun, no earlier turn begins another chunk, and no other context gets a turn or stores a record.
- Whatever the others were doing, the first panic can store a message, seize any console and finish printing, and that message is the last thing that the device is given. So can a panic inside it, on the same CPU. No threshold or pause prevents that.
- That proof is for a panic that has stopped the other CPUs, prints right after its message, and has less than 2^56 bytes to print. One that logs more than the log holds before it prints overwrites its own lines.

**Safety**
- No step that changes the log allocates or runs forever.
- A valid call can't stop the program, even in a panic: every index, sum and line buffer is proved. The one exception is that it stops after 2^56 messages, or 2^56 turns on one console.

**Checked at run time** is whether a call is valid, as each method's `require` says. A call stops the program if it names a console that doesn't exist, makes up a panic's context, seizes outside a panic, asks for an empty chunk, or begins a chunk or leaves while it's sending. `KernelLog.new` needs at least one slot, no more thresholds than consoles, and enough memory.

**Not checked** is whether a Reservation or a Turn came from this log. One from another log can act for somebody else, and so commit their half-written record.

**Only tested,** by examples and by random interleavings and scenarios:
- That a panic gets its message out when it waits for a console, and doesn't seize it.
- All of the simulator. Its delays are compared with those from a second run that has no logging, except for a stretch that a panic cuts short.
- That storing a message and finding a line take no longer in a larger log. The test has 200,000 records, where a search wouldn't finish.

On the machine that it was written on, bench/main.stet stores a 66-byte message in about 30 ns, and stores and prints one in about 90 ns. It simulates a million messages in 7 seconds.
