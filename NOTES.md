# Notes

## Rules that must always hold
1. A half-written record is never printed.
2. Each console prints the records that it wants in order, and reports as missed exactly those that it wanted and will never print. Once it has caught up, its printed, missed and skipped records add up to all that were asked for, apart from those being written or shut out.
3. Outside a panic, nobody prints more in a turn than their allowance.
4. A more urgent context can take the console from a less urgent one, but never the reverse, and only a panic does so between safe points.
5. No line is forgotten: while a console has something to print and isn't paused, somebody owns it or the background task is called for.
6. A panic's message reaches every console, whatever the other contexts were in the middle of. That goes for a paused one too, even though it spoils a download.
7. Logging never allocates, and never waits for a context that it interrupted, even by way of other CPUs and consoles.
8. Once a panic has begun, no other context begins a chunk or gets a turn.
9. A valid call never stops the program, even in a panic.
10. Unless a panic cuts it short, a job's delay is all the time that logging cost it. It's never less than its own storing, waiting and printing. Where nobody logs, nobody is delayed.
11. However small `patience` is, it never makes an emergency or a panic give up a wait.
12. A record that a console needs is never overwritten while the log has a committed record that's less severe, or one that no console needs.
13. No threshold keeps an emergency's or a panic's message off a console.
14. Storing a message, and finding a console's next line, take no longer in a larger log, however many records are skipped.
15. A console that's resumed carries on from the same byte. It repeats nothing, and reports exactly what it missed meanwhile.
16. No task or interrupt ever waits for a paused console.
17. A chunk that's given up loses no byte, and never leaves its console stuck.
18. A run's text hides no character of a line, no console that's still paused, and no delay that was cut short.
19. No run shows a negative time, or a byte that went out faster than its wire allows.

## Other rules
- An allowance is a number of bytes on one console, and a logger takes one turn on each console that wants its message.
- An emergency has an allowance, which can be larger than a task's. Consoles print in order, so behind a long backlog its own line may be left to a later turn.
- All interrupts and NMIs are equally urgent, so an NMI waits out a low interrupt's turn. One that can't wait raises an emergency.
- Records are numbered and printed in the order that they were committed, and not reserved.
- A message is debug, info, warning or error. That's given when its record is reserved, and is info by default. Its line is `#7/D text`, `#7 text`, `#7/W text` or `#7/E text`.
- A message from an emergency or a panic counts as more severe than an error, and all of those count the same. It keeps the mark of the severity that it was given. Severity has no bearing on who may take a console, or on allowances.
- A console *wants* the records that are at least as severe as its threshold, which is set when the log is made and is debug by default. It *skips* the others, which cause no turn, wait, report or call for the background task. One counts as skipped from when it's committed, abandoned or refused.
- A console *needs* a record that it wants and hasn't begun. It begins a record together with any report in front of it.
- A full log overwrites a record that no console needs. If there's none, it overwrites the oldest of the least severe, even for a message that's less severe still.
- A console misses a record that it wants if that's overwritten before it begins it, is abandoned, or is refused because every slot is being written. It reports that in front of the next line that it begins, even if that's an older record's.
- A panic abandons the records that are half written. Messages from other contexts after that are refused with `:panicking`. They're neither skipped nor missed, or a stray CPU could keep the panic printing reports forever.
- A panic may seize a console as a last resort, if its owner never reaches a safe point. It then repeats the line that was cut off.
- A panic can overwrite its own lines once the log has only emergencies' and panics' left, so it should print after each message.
- During a panic the background task is never called for. The panic takes its place in rule 5, and has to print on every console.
- The first CPU to panic wins. It may panic again, and the inner panic takes over from the outer one.
- Text beyond the record size is cut between characters, and its line ends with ` [truncated]`.
- Only ASCII control bytes are escaped. All of them but tab are printed as `\x0a` and the like, so a record has only the newline at its end. Unicode's controls and `\` are printed as they are.
- A console has at most one waiter. Other loggers leave at once, and so does the waiter if a more urgent context takes its place or the console. `print` never waits, so it never takes a waiter's place.
- A turn may pass to a waiter that has been interrupted, since the log can't tell. The console then stands still until the waiter runs or somebody more urgent logs.
- A context doesn't wait for a CPU that's waiting too, while somebody waits for its own, since that could deadlock. If it's more urgent than all who wait for its CPU, they leave. Otherwise it does, and its record is printed later.
- An ordinary logger outranks the background task, so a task that floods the log pays for a turn with each message that it can get one for.
- A context that lands on its own CPU's owner in the middle of a chunk can't wait for it. Unless it's a panic, it leaves its record to be printed later.
- Consoles start unpaused. Pausing a paused one, or resuming an unpaused one, does nothing. Neither call waits or needs a context.
- A paused console gives a turn to nobody but a panic, and doesn't call for the background task. It wants, needs, skips and misses records just as one that nobody has got round to.
- Pausing sends the console's waiter away, and ends its owner's turn. If a chunk is in flight, the turn ends with that chunk, as "taken over", or as "caught up" if nothing is left, unless it gives up first. Resuming brings neither turn back.
- A console is *quiet* when it's paused and has no chunk in flight.
- A panic doesn't resume a console, which is still quiet between the panic's chunks. During a panic, pausing and resuming only change whether a console is paused, and end none of the panic's turns or waits.
- A line whose chunk is given up stays begun, so it counts as printed once, and is finished even if its record is overwritten.
- A Reservation or a Turn only means something to the log that gave it out, and keeping it with that log is the caller's job.
- In the simulator, a logger asks for a turn only on the consoles that want its message, whether or not it got a slot. It doesn't wake the others' background tasks either.
- In the simulator, only `:log_at` gives a severity. A `:log`, an `:emergency` and a `:panic` are info, and so have no mark.
- A run's text has `Skipped: 5` after a console's lines, unless the count is 0.
- The characters that a run's text shows by their codes are those that are `is_unsafe_to_print`, apart from tab. That goes for a console's lines, and for the names of the jobs that were cut short. `\` is shown as it is, so a message can look like a code.
- In the simulator, a job that wakes just as another's work is done can still preempt it. That goes for the run without logging too, which delays are measured against.
- A panicking job's last stretch ends when its panic has printed, and would have ended when it got to the panic. That earlier panic isn't taken to stop anybody else's work.
- A panic cuts short every other job that's awake, even one that's still waiting for its CPU. It doesn't cut short one that's asleep or hasn't started, whatever actions it has left. A stretch that would end at that same moment may count either way.
- In the simulator, the limit on a wait goes by the message's urgency, and not the job's kind. It starts again for each message and each console.
- In the simulator, pausing and resuming take no time. A job that resumes a console takes no turn for that, but wakes its background task if that's called for, even if the console wasn't paused.
- A run may end with a console still paused. Its output then leaves out any line that it's partway through, and its count of missed records leaves out any that it hasn't begun to report. Either of those counts as more to print.
- A run's clock goes on until every job has started and every sleep is over, even a job's last action, unless a panic comes first. So those count toward the longest duration too.
- A scenario in which a job pauses or resumes a console that it doesn't have is refused, even if the job would never get that far.
