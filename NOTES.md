# Notes

## Open questions about the spec
There are none.

## Rules that must always hold
1. A half-written record is never printed.
2. Each console prints records in order, and reports exactly how many it missed.
3. Outside a panic, nobody prints more in a turn than their allowance.
4. A more urgent context can take the console from a less urgent one, but never the reverse, and only a panic does so between safe points.
5. No line is forgotten: while a console has something to print, somebody owns it or the background task is called for.
6. A panic's message reaches every console, whatever the other contexts were in the middle of.
7. Logging never allocates, and never waits for a context that it interrupted, even by way of other CPUs and consoles.
8. Once a panic has begun, no other context begins a chunk or gets a turn.
9. A valid call never stops the program, even in a panic.
10. Unless a panic cuts it short, a job's delay is all the time that logging cost it. It's never less than its own storing, waiting and printing. Where nobody logs, nobody is delayed.
11. However small `patience` is, it never makes an emergency or a panic give up a wait.

## Other rules
- An allowance is a number of bytes on one console, and a logger takes one turn on each console.
- An emergency has an allowance, which can be larger than a task's. Consoles print in order, so behind a long backlog its own line may be left to a later turn.
- All interrupts and NMIs are equally urgent, so an NMI waits out a low interrupt's turn. One that can't wait raises an emergency.
- Records are numbered and printed in the order that they were committed, and not reserved.
- A record is missed if it's overwritten before a console begins it, if it's abandoned, or if it's refused because every slot is being written. The last two have no number, so a console reports them with its next line.
- A panic abandons the records that are half written. Messages from other contexts after that are refused with `:panicking`. They aren't missed records, or a stray CPU could keep the panic printing reports forever.
- A panic may seize a console as a last resort, if its owner never reaches a safe point. It then repeats the line that was cut off.
- A panic's own lines can be overwritten like any others, so it should print after each message.
- During a panic the background task is never called for. The panic takes its place in rule 5, and has to print on every console.
- The first CPU to panic wins. It may panic again, and the inner panic takes over from the outer one.
- Text beyond the record size is cut between characters, and its line ends with ` [truncated]`.
- Only ASCII control bytes are escaped. All of them but tab are printed as `\x0a` and the like, so a record has only the newline at its end. Unicode's controls and `\` are printed as they are.
- A console has at most one waiter. Other loggers leave at once, and so does the waiter if a more urgent context takes its place or the console. `print` never waits, so it never takes a waiter's place.
- A turn may pass to a waiter that has been interrupted, since the log can't tell. The console then stands still until the waiter runs or somebody more urgent logs.
- A context doesn't wait for a CPU that's waiting too, while somebody waits for its own, since that could deadlock. If it's more urgent than all who wait for its CPU, they leave. Otherwise it does, and its record is printed later.
- An ordinary logger outranks the background task, so a task that floods the log pays for a turn with each message that it can get one for.
- A context that lands on its own CPU's owner in the middle of a chunk can't wait for it. Unless it's a panic, it leaves its record to be printed later.
- A Reservation or a Turn only means something to the log that gave it out, and keeping it with that log is the caller's job.
- In the simulator, a job that wakes just as another's work is done can still preempt it. That goes for the run without logging too, which delays are measured against.
- A panicking job's last stretch ends when its panic has printed, and would have ended when it got to the panic. That earlier panic isn't taken to stop anybody else's work.
- In the simulator, the limit on a wait goes by the message's urgency, and not the job's kind. It starts again for each message and each console.
