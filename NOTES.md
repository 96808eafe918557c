# Notes

## Open questions about the spec
- **Does an emergency have an allowance?** The spec exempts only a panic, so it has one, which can be larger than a task's. Consoles print in order, so behind a long backlog an emergency's own line may be left to the next turn.
- **What is an allowance measured in?** Bytes on one console, since bytes are what a slow console charges for. A logger takes one turn on each console.
- **What may a panic do if the owner never reaches a safe point?** It may seize the console as a last resort, and then repeats the line that was cut off. Nothing else ever takes a console between safe points.

## Rules that must always hold
1. A half-written record is never printed.
2. Each console prints records in order, and reports exactly how many it missed.
3. Outside a panic, nobody prints more in a turn than their allowance.
4. A more urgent context can take the console from a less urgent one, but never the reverse, and only a panic does so between safe points.
5. No line is forgotten: while a console has something to print, somebody owns it or the background task is called for.
6. A panic's message reaches every console, whatever the other contexts were in the middle of.
7. Logging never allocates, and never waits for a context that it interrupted.
