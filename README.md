# anylog
anylog is a kernel log for a computer with slow consoles, such as a truck's 9600 baud diagnostic port. On such a computer, a task that logs one line can get stuck printing everyone else's. This log takes messages from tasks and nested interrupts, limits how much each of them has to print, and lets a panic take over safely. It comes with a simulator that shows what each console printed, and how long each task was delayed.

Add it to your project with the first command, or run its demo from this folder with the second.

    stet add PATH/TO/THIS/FOLDER truck/anylog
    stet build demo/main.stet -o tmp/demo && tmp/demo

In the demo, the steering task logs one line just before the tire sensors flood the port. That costs it 17 ms, where printing with no limit would cost 233 ms.

Read the [warnings](#warnings) before you rely on the log. The last section says [what's proved, and what's only tested](#whats-proved-and-whats-only-tested).

## How it works
A *context* is whoever calls the log. It has a CPU and an *urgency*, which from least to most is `:background`, `:task`, `:interrupt`, `:emergency` or `:panic`.

The log keeps each message as a *record*, in one of a fixed number of slots. A writer reserves a record, writes it and commits it. Only then does the record get its number and its place in the order of printing, so an interrupted writer holds up nobody.

Each *console* prints the records at its own pace, and all that it has left to print is its *backlog*. It misses a record that's overwritten before it begins it, is abandoned by its writer, or is refused because every slot is being written. It then prints a report, such as `** missed 2 records, 3 in all **`.

Whoever logs a message takes a *turn* at printing the backlog, and is the console's *owner* meanwhile. A turn has an *allowance*, which is the most bytes that it may print on that console, and each urgency but a panic has its own. When that's spent, the console passes to a logger that's waiting for it, or is left to a background task that you provide. The next owner carries on from the same byte.

An owner gives its device a few bytes at a time, and each such piece is a *chunk*. A chunk is *in flight* while the device is sending it, and any other moment is a *safe point*. A more urgent context can take over the console at a safe point, so smaller chunks let an emergency in sooner. Any logger is more urgent than the background task, so a task that floods the log pays for each turn that it can get.

## Logging and printing
Each call is one short step, and other contexts may run between any two. The slow part, sending the bytes, happens between steps. In this example, an interrupt cuts in on a task's message. The task then prints its allowance of 16 bytes, and the background task prints the rest.

```stet
import truck/anylog { Allowances, Context, KernelLog }

fn main() {
  // There's room for 64 records of 120 bytes, and one console.
  var log = KernelLog.new(64, 120, [Allowances { task: 16 }])
  task = Context { cpu: 0, urgency: :task }

  reservation = log.reserve(task)
  log.write(reservation, "oil pressure ")
  log.append(Context { cpu: 0, urgency: :interrupt }, "timer tick")  // An interrupt cuts in.
  log.write(reservation, "is low")
  log.commit(reservation)

  var uart = List<u8>()
  if log.request_turn(0, task) is some(turn) {
    while log.begin_chunk(turn, 4) is :send {
      uart.extend(log.chunk(turn))
      log.end_chunk(turn)  // This is a safe point.
    }

    log.leave(turn)  // If begin_chunk says :wait, you may try again instead.
  }

  Console.print("the task sent {uart.size} bytes")

  // This is the background task. `print` takes a whole turn in one call.
  while log.needs_background(0) {
    log.print(0, Context { cpu: 0, urgency: :background }, bytes => uart.extend(bytes))
  }

  Console.print(uart.utf8_lossy().trim_end())
}
```
```text
the task sent 16 bytes
#0 timer tick
#1 oil pressure is low
```

When a logger has finished, wake the background task if the console `needs_background`.

A text that's longer than the record size is cut between characters, and its line ends with ` [truncated]`. Each ASCII control byte but tab is printed by its code, as `\x0a`, so a record is always one line.

## Panicking
A panic has no allowance, and shuts out every other context for good. Half-written records are abandoned, and other contexts' messages are refused with `:panicking`.

1. Get a context from `start_panic(cpu)`. Only the first CPU to panic gets one. That CPU may panic again, and the inner panic then takes over.
2. Log a message with that context, and take a turn on each console.
3. If a console still `has_backlog`, stop the other CPUs and get its turn from `seize`. This last resort works even in the middle of a chunk, and then prints that line again.

## When a device fails
A turn can't `leave` in the middle of a chunk, and `end_chunk` would say that the chunk went out. So call `give_up`. The turn is then over, and the console passes on as it does when an owner leaves. The chunk counts as not sent, so whoever prints next begins at its first byte.

```stet
import truck/anylog { Allowances, Context, KernelLog }

type DeviceError {}

// This one fails once it has taken eight bytes.
fn send(edit uart: List<u8>, bytes: [u8]) {
  if uart.size >= 8 { fail DeviceError {} }
  uart.extend(bytes)
}

fn main() {
  var log = KernelLog.new(8, 120, [Allowances {}]), uart = List<u8>()
  task = Context { cpu: 0, urgency: :task }
  log.append(task, "brake not safe")
  turn = log.request_turn(0, task) else return
  while log.begin_chunk(turn, 4) is :send {
    send(edit uart, log.chunk(turn)) catch _ {
      log.give_up(turn)
      break
    }

    log.end_chunk(turn)
  }

  Console.print(uart.utf8_lossy())

  // The device works again by the time that the background task runs.
  while log.needs_background(0) {
    log.print(0, Context { cpu: 0, urgency: :background }, bytes => uart.extend(bytes))
  }

  Console.print(uart.utf8_lossy().trim_end())
}
```
```text
#0 brake
#0 brake not safe
```

A turn that gives up with no chunk in flight just leaves, and one that's already over changes nothing. Giving up works on a paused console and in a panic too, though a panic that gives up has to ask for another turn itself.

## A slow console beside a fast one
A message has a *severity*, which is `:debug`, `:info`, `:warning` or `:error`. `reserve` and `append` take one, and use `:info` if you give none. A line is marked `/D`, `/W` or `/E` after its number, unless it's info. A message from an emergency or a panic counts as more severe than an error.

A console *wants* the messages that are at least as severe as its *threshold*, and *skips* the rest, which cause no turn, wait, report or call for the background task. The thresholds are set when the log is made, and a console that's past the end of that list has `:debug`. A console *needs* a record that it wants and hasn't begun to print. A full log overwrites a record that no console needs, or else the oldest of the least severe.

Here the flight recorder takes everything, and the slow port only what's at least a warning. The chatter costs the port nothing, and overwrites older chatter before it would a warning that's still needed.

```stet
import truck/anylog { Allowances, Context, KernelLog }

fn main() {
  // The recorder is console 0, and the port is console 1. There's only room for three records.
  var log = KernelLog.new(3, 120, [Allowances {}, Allowances {}], thresholds: [:debug, :warning])
  task = Context { cpu: 0, urgency: :task }

  log.append(task, "oil low", :warning)
  for _ in 0..200 { log.append(task, "wheel speed", :debug) }
  log.append(Context { cpu: 0, urgency: :emergency }, "skid")

  for console, name in ["recorder", "port"] {
    var sent = List<u8>()
    while log.needs_background(console) {
      log.print(console, Context { cpu: 0, urgency: :background }, bytes => sent.extend(bytes))
    }

    Console.print("The {name} skipped {log.skipped(console)}, and printed:")
    Console.print(sent.utf8_lossy().trim_end())
  }
}
```
```text
The recorder skipped 0, and printed:
** missed 199 records, 199 in all **
#0/W oil low
#200/D wheel speed
#201 skid
The port skipped 200, and printed:
#0/W oil low
#201 skid
```

A logger should take one turn on each console where `log.wants(console, context, severity)`. Anywhere else it could only be handed somebody else's lines. It should ask for those turns even if the log was full, since those consoles have a missed record to report.

## Borrowing a console's wire
A log line would spoil a calibration download on the same wire. So pause the console, and start the download once it's *quiet*, which means that it's paused and has no chunk in flight. A paused console gives a turn to nobody but a panic, not even to an emergency, and carries on from the same byte when it's resumed.

```stet
import truck/anylog { Allowances, Context, KernelLog }

fn main() {
  var log = KernelLog.new(8, 120, [Allowances {}]), wire = List<u8>()
  task = Context { cpu: 0, urgency: :task }
  log.append(task, "hello")
  turn = log.request_turn(0, task) else return
  _ = log.begin_chunk(turn, 4)

  log.pause(0)  // Another CPU wants the wire, in the middle of the task's chunk.
  Console.print("quiet: {log.is_quiet(0)}")
  wire.extend(log.chunk(turn))
  log.end_chunk(turn)  // The task's turn ends here.
  Console.print("quiet: {log.is_quiet(0)}")

  wire.extend("[download]")
  log.resume(0)
  while log.needs_background(0) {
    log.print(0, Context { cpu: 0, urgency: :background }, bytes => wire.extend(bytes))
  }

  Console.print(wire.utf8_lossy().trim_end())
}
```
```text
quiet: false
quiet: true
#0 h[download]ello
```

`pause` and `resume` never wait and need no context, and `is_paused` says which came last. After `resume`, wake the background task if the console `needs_background`.

## Warnings
**Calling the log**
- The package has no atomics, so on real hardware it's up to you to keep two steps from overlapping.
- Put a limit on how long you try again after `:wait`, and then `leave`. An owner that has hung, or is held up by an interrupt, keeps its console meanwhile. This matters most in a panic.
- Keep each Reservation and Turn with the log that gave it out. One from another log can act for somebody else, and so commit their half-written record.
- Bytes above 0x7f are printed as they are, even Unicode's own controls. So is `\`, which lets a text look like a code.

**Lines that come late**
- An emergency's line waits behind the whole backlog, since a console prints in order. An emergency has an allowance too, so its own line may be left to a later turn.
- A background task that only runs on an idle CPU can leave even an emergency's line waiting for an ordinary task's work. For example, an emergency that interrupts a chunk on its own CPU can't wait for it, and leaves its line to be printed later. Give the background task a CPU that has time for it.
- A console stands still if its turn passes to a waiter that has been interrupted, since the log can't tell. That lasts until the waiter runs, or somebody more urgent logs.
- All interrupts and NMIs are equally urgent, so an NMI waits out a low interrupt's turn. One that can't wait should raise an emergency.

**Records that get lost**
- A reservation that's never committed or abandoned keeps its slot until a panic. If every slot is kept like that, even an emergency's message is refused.
- A full log always makes room for a new message if it can, so even one that no console wants can overwrite an error.
- A paused console still needs its records, so they can crowd out those of another console. It also misses those that a full log overwrites.

**Panics**
- A panic prints on the consoles in the order that it visits them, which in the simulator is the scenario's. So put the fastest first.
- A panic can overwrite its own lines, once the log has only emergencies' and panics' records left. So print after each message.
- A panic ignores a pause, since its message has to reach every console. So a download can't count on the wire once the log `is_panicking`, even if the console is quiet.

**Pauses**
- Pauses don't nest, so one `resume` undoes any number of them.
- Don't wait for `is_quiet` in a context that may have interrupted the owner, since its chunk couldn't end.

**Devices that fail**
- A device that took part of a chunk gets that part again if the chunk is given up.
- The log doesn't remember an error, so a background task that keeps giving up keeps being called for. Have it sleep between tries, or pause the console.
- `print` can't give up, so take the turn step by step on a device that can fail.

## Simulating a computer
The simulator runs the real log on a computer that you describe in a *scenario*. In this one, the brakes have an emergency while the engine's task is printing.

```stet
import truck/anylog/simulation { Device, Job, Scenario }

fn main() {
  run = simulation.run(Scenario {
    cpus: 2,
    consoles: [Device { name: "serial", byte_time: 1ms }],
    jobs: [
      Job { name: "engine", actions: [:work(2ms), :log("engine started")] },
      Job { name: "abs", kind: :interrupt(1), cpu: 1, start: 5ms, actions: [:emergency("skid")] },
    ],
  })

  Console.print(run.text())
}
```
```text
Console serial
    ms  line
20.005  #0 engine started
28.005  #1 skid

Turns on serial
   ms  who     urgency    bytes  ending
2.005  engine  task           4  taken over
6.005  abs     emergency     22  caught up

Delays in ms
job     storing  waiting  printing  held up   total   worst
engine    0.005    0.000     4.000    0.000   4.005   4.005
abs       0.005    1.000    22.000    0.000  23.005  23.005

Ended at 28.005 ms.
```

### Writing a scenario
A scenario has CPUs, a `Device` for each console, and jobs. simulator/scenario.stet lists all the settings and their defaults. Each device has its own background task, which runs when its `background_cpu` has nothing else to do.

A job is a `:task`, an `:interrupt(level)` or an `:nmi`, and takes its actions in order.

| Action | What the job does |
|-|-|
| `:work(span)` | It keeps its CPU busy for that long. |
| `:sleep(span)` | It leaves its CPU to others for that long. |
| `:log(text)` | It logs an info message, and takes a turn on each console that wants it. |
| `:log_at(severity, text)` | It does the same with another severity. |
| `:emergency(text)` | It logs an info message as an emergency. |
| `:panic(text)` | It panics with an info message. The run ends when that has printed. |
| `:pause(console)`, `:resume(console)` | It pauses or resumes the console with that index, which takes no time. |

The scenario's `urgent_patience` limits each wait of an emergency or a panic, and its `patience` limits everybody else's. Both are 100 ms by default. Keep `urgent_patience` longer than a chunk takes, or an emergency may leave before it can take over, and a panic may cut a line off.

`run` refuses a scenario that names a CPU or a console that it doesn't have, with `NoSuchCpu` or `NoSuchConsole`. It fails with `RunTooLong` if its clock would reach the longest duration, which is 2^60 microseconds, or over 36,000 years. A patience or a piece of work may be that long, if the clock never gets there.

### Reading the consoles
For each console, a run's text shows its lines, with the time that each one ended, and then the turns that printed them. The same figures are in `run.consoles`.

If the console skipped any records, a line such as `Skipped: 5` follows its own. If it ends the run paused, next comes `Still paused.`, or `Still paused, with more to print.` if it has a backlog.

The text keeps a tab, and shows any other character that's unsafe to print by its code, as `\u{9b}` or `\u{200f}`. A console's `lines` have the characters themselves.

### Reading the delays
The last table, which is also in `run.delays`, shows what logging cost each job. A *stretch* is the time from a job's waking to its next sleep, or its end. Its delay is how much later it ends than it would if logging took no time, while every job woke at the same moments and in the same order, did the same work, and was scheduled by the same rules.

"Total" is the sum of those delays, and "worst" is the largest. "Storing", "waiting" and "printing" are the job's own logging, and "held up" is the rest of the total.

A stretch that another job's panic cuts short has no end, so it's charged for its CPU's logging from its waking until the panic. That job's figures may be too low, so its delay `is_cut_short`, and the table is followed by a line such as `Cut short by the panic: a, b`.

## What's proved, and what's only tested
Most of the log's promises are proved, and the simulator is only tested. The proofs hold for any order of steps, as long as no two steps overlap.

| SPEC.md's promise | Is it proved? |
|-|-|
| A half-written record is never printed. | It's proved. |
| Each console reports exactly how many records it missed. | It's proved. |
| Outside a panic, no task prints beyond its turn's allowance. | It's proved. |
| A more urgent context can take the console from a less urgent one, but never the reverse. | It's proved. |
| Emergencies take over at safe points. | It's proved. |
| Printing passes to a waiting logger or the background task after a bounded turn. | It's proved. Waking the background task is up to you. |
| Records are reserved in fixed storage, from tasks and nested interrupts. | It's proved. |
| Consoles have separate positions. | It's proved for a turn that's taken step by step, and only tested for `print`. |
| A panic takes over safely. | It's proved to shut the others out, and to get its message out if it seizes the console. That it does so if it waits is only tested. |
| Runs show console output and the delay imposed on each task. | It's only tested. |

The table is about the calls that take one step. `print`, which takes a whole turn, is only partly proved. It's proved to get through as much of its console's backlog as its allowance covers, or else to change nothing. That it hands those bytes to your function is only tested, and that it leaves the other consoles alone isn't proved. Its proofs only cover the functions that this package passes to it, and not yours.

### The proofs in full
Each call's claims are beside it in anylog.stet. log/state.stet has those that all calls keep, and proved.stet has those about several calls.

**Records**
- A committed record has the text that `append` or its writes gave it, and the severity that it was reserved with. It's marked as truncated exactly when the text didn't fit. It then loses only what didn't fit, and any character that would be cut in two. Finding that character is only tested.
- A record never changes once it's committed, and a closed reservation never opens again.
- Only a full log overwrites a record, and only one for each message. It picks one that no console needs, or if there's none, the oldest of the least severe. So a needed record is never lost while the log keeps a committed one that's less severe or isn't needed. The new message doesn't count in that choice: even one that no console wants can overwrite an error.
- A message is only refused when every slot is being written, or in somebody else's panic.

**What a console prints**
- Each chunk is the next bytes of the console's backlog: the rest of its line, a report of exactly what it has missed, and then the line of each stored record that it wants, in order and with its mark. So a half-written record is never printed, and a line that's begun is finished even if its record is overwritten.
- No text can put a newline in its line, or any other ASCII control byte but tab. Bytes above 0x7f are printed as they are, even Unicode's own controls.
- A chunk that's given up stays at the front of the backlog, so none of its bytes are lost.
- Nothing else is repeated unless a console is seized with a chunk in flight. Then it says that it was cut off, and prints that line again, with any report that was in front of it.
- A console wants exactly the messages that are at least as severe as its threshold, and all those from an emergency or a panic. Any other message adds one to its count of skipped records, and doesn't give it a backlog.
- Once a console has caught up, its counts of printed and missed records add up to all the messages that it wanted. With the skipped ones, they add up to all that were logged.
- No count includes a message that's still being written, or one that was refused because of somebody else's panic.

**Turns**
- Outside a panic, a turn is never given more bytes than its allowance, whatever other contexts do meanwhile.
- A context that asks for a busy console takes it at once exactly when it's more urgent than the owner, the owner is at a safe point, and no panic or pause has shut it out. No step passes a console from its owner to a less urgent context, and only a panic takes one in the middle of a chunk.
- Nobody waits for a context on their own CPU, or for a more urgent one, and CPUs never wait for each other in a circle, however many consoles the log has.
- A waiter is only sent away by a more urgent context, a panic or a pause, or when nothing is left to print. A more urgent context does get the waiter's place, unless it's shut out by a panic or a pause, is on the owner's CPU, or might close a circle by waiting.
- `end_chunk` reports an ending exactly when the turn is over.
- When an owner uses up its allowance, leaves or gives up, and there's more to print, the console passes to its waiter, or else is free.
- Any turn can give up at any time, and is then over. If it owned the console, no chunk is left in flight, so a paused console is quiet. If it didn't, the owner and its chunk are left alone.
- Outside a panic, a free, unpaused console with a backlog calls for the background task and is given to whoever asks. If nothing else runs meanwhile, the background task's loop ends with nothing left to print. It's still up to you to wake that task, and to have each turn go on, leave or give up.

**Pauses**
- A console starts unpaused, and only `pause` and `resume` change that. Neither touches the records, another console or the backlog, so a resumed console carries on from the same byte, and reports exactly what it missed. Pausing a paused console, or resuming an unpaused one, changes nothing.
- Nobody but a panic gets a turn on a paused console or waits for it, and it doesn't call for the background task. Outside a panic, no turn from before a pause begins another chunk on that console, even after it's resumed. In a panic, pausing and resuming end no turn or wait.
- A console is quiet exactly when it's paused and no turn is sending on it. Outside a panic, it then stays quiet, at the same byte, until it's resumed.

**Panics**
- Once a panic has begun, no earlier turn begins another chunk, and no other context gets a turn or stores a record.
- Whatever the others were doing, the first panic can store a message, seize any console and finish printing, and that message is the last thing that the device is given. So can a panic inside it, on the same CPU. No threshold or pause prevents that.
- That proof is for a panic that has stopped the other CPUs, prints right after its message, and has less than 2^56 bytes to print. One that logs more than the log holds before it prints overwrites its own lines.

**Safety**
- No step that changes the log allocates or runs forever.
- A valid call can't stop the program, even in a panic: every index, sum and line buffer is proved. The one exception is that it stops after 2^56 messages, or 2^56 turns on one console.

### What isn't proved
Whether a call is valid is checked at run time, as each method's `require` says. A call stops the program if it names a console that doesn't exist, makes up a panic's context, seizes outside a panic, asks for an empty chunk, or begins a chunk or leaves while it's sending. `KernelLog.new` needs at least one slot, no more thresholds than consoles, and enough memory. Whether a Reservation or a Turn came from this log isn't checked.

These are only tested, by examples and by random interleavings and scenarios:
- A panic gets its message out when it waits for a console, and doesn't seize it.
- The simulator does what this page says. Its delays are compared with those from a second run that has no logging, except for a stretch that a panic cuts short.
- Storing a message and finding a line take no longer in a larger log. The test has 200,000 records, where a search wouldn't finish.

On the machine that it was written on, bench/main.stet stores a 66-byte message in about 30 ns, and stores and prints one in about 90 ns. It simulates a million messages in 7 seconds.
