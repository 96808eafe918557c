# Notes

## Rules that must always hold
1. A half-written record is never printed.
2. Each console prints the records that it wants in order, and reports as missed exactly those that it wanted and will never print. Once it has caught up, its printed, missed and skipped records add up to all that were asked for, apart from those being written or shut out.
3. Outside a panic, nobody prints more in a turn than their allowance.
4. A more urgent context can take the console from a less urgent one, but never the reverse, and only a panic does so between safe points.
5. No line is forgotten: while a console has something to print and isn't paused, somebody owns it or the background task is called for. During a panic, that task is never called for, and the panic has to print on every console in its place.
6. A panic's message reaches every console, whatever the other contexts were in the middle of. That goes for a paused one too, even though it spoils a download.
7. Logging never allocates, and never waits for a context that it interrupted, even by way of other CPUs and consoles.
8. Once a panic has begun, no other context begins a chunk or gets a turn.
9. A valid call never stops the program, even in a panic.
10. Unless a panic cuts it short, a job's delay is all the time that logging cost it. It's never less than its own storing, waiting and printing. Where nobody logs, nobody is delayed.
11. However small `patience` is, it never makes an emergency or a panic give up a wait.
12. A record that a console needs is never overwritten while the log has a committed record that's less severe, or one that no console needs.
13. No threshold keeps an emergency's or a panic's message off a console.
14. Storing a message, and finding a console's next line, take no longer in a larger log, however many records are skipped.
15. A console that's resumed carries on from the same byte. It repeats nothing, and reports exactly what it missed meanwhile.
16. No task or interrupt ever waits for a paused console.
17. A chunk that's given up loses no byte, and never leaves its console stuck.
18. A run's text hides no character of a line, no console that's still paused, and no delay that was cut short.
19. No run shows a negative time, or a byte that went out faster than its wire allows.

## Other rules
These are the ones that neither SPEC.md nor README.md gives.

### The log
- Emergencies' and panics' messages all count as equally severe, and each keeps the mark of the severity that it was given. Severity has no bearing on who may take a console, or on allowances.
- A record below a console's threshold counts as skipped from when it's committed, abandoned or refused.
- A console reports a missed record in front of the next line that it begins, even if that's an older record's, and begins the two together. A line that's begun counts as printed once, even if a chunk of it is given up.
- A console has at most one waiter, and other loggers leave at once. So does the waiter if a more urgent context takes its place or the console. `print` never waits, so it never takes a waiter's place.
- A context doesn't wait for a CPU that's waiting too, while somebody waits for its own, since that could deadlock. If it's more urgent than all who wait for its CPU, they leave. Otherwise it does, and its record is printed later.
- Outside a panic, pausing sends the console's waiter away and ends its owner's turn. If a chunk is in flight, the turn ends with that chunk, as "taken over", or as "caught up" if nothing is left, unless it gives up first. A panic doesn't resume a console, which is still quiet between the panic's chunks.

### The simulator
- A logger that's refused a slot still goes to the consoles that wanted its message. No logger wakes the background task of a console that skips its message. A job that resumes a console takes no turn for that, but wakes its background task if that's called for, even if the console wasn't paused.
- The limit on a wait goes by the message's urgency, and not the job's kind. It starts again for each message and each console.
- A job that wakes just as another's work is done can still preempt it. That goes for the run without logging too, which delays are measured against.
- A panicking job's last stretch ends when its panic has printed, and would have ended when it got to the panic. That earlier panic isn't taken to stop anybody else's work.
- A panic cuts short every other job that's awake, even one that's still waiting for its CPU. It doesn't cut short one that's asleep or hasn't started, whatever actions it has left. A stretch that would end at that same moment may count either way.
- If a run ends with a console still paused, its output leaves out any line that it's partway through, and its count of missed records leaves out any that it hasn't begun to report. Either of those counts as more to print.
- A run's text shows a character by its code if it `is_unsafe_to_print` and isn't a tab, in the names of the jobs that were cut short as well as in a console's lines. `\` is shown as it is.
- A run's clock goes on until every job has started and every sleep is over, even a job's last action, unless a panic comes first. So those count toward the longest duration too.
- A scenario in which a job pauses or resumes a console that it doesn't have is refused, even if the job would never get that far.
