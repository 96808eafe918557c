# Reviews

## 2027-01-09, of c2b52c4
I found no bug in the log itself, and two small ones in the simulator.

**Tried,** from a project that imports the package:
- 400,000 random scenarios with many ties, pauses, panics from every kind of job, tiny logs, and text that's cut or looks like a report. I checked that the counts add up, that turns keep to their allowance and don't overlap, that no character is split, that no job is held up for less than 0, and that a panic's line comes last. None failed.
- No consoles, records of 0 bytes, text at and just past the record size, a hung NMI over a chunk, and the longest durations.
- 200,000 jobs that wake at once, 200,000 messages from one job, a line of 1 MB, a paused log of 200,000 records, and 256 CPUs. Each took under a second. Doubling the jobs, messages, line or log doubled the time.
- The gaps below.

### Bugs
1. **A run's text shows a tab as `�`.**
   - Input: one device with `byte_time: 1ms`, and one task with `:log("rpm\t1450")`. Print `run.text()`.
   - Right: the line shows the tab, or white space for it. SPEC.md says that runs show console output, and NOTES.md that a tab is printed as it is. The console did send one, and `run.consoles[0].lines` has it.
   - Seen: `12.005  #0 rpm�1450`, with U+FFFD, which looks as if the log had corrupted the text. In the same way, `"a\u{200f}b"` is shown as `ab`, with no sign that a character is gone.
2. **A wait with no limit gives impossible times, with no warning.** It takes a patience near the longest Duration, which is how Stet says "forever".
   - Input: 2 CPUs, one device with `byte_time: 1ms`, and `urgent_patience: Duration.from_ms(Int.max_value())`. On CPU 0, a task has `:log("hello")` at 0 ms, and an NMI has `:work(5ms)` at 1.5 ms. On CPU 1, a task has `:panic("halt")` at 2 ms.
   - Right: a refusal, or a run that says that the wait never ends, or figures that keep rule 10 of NOTES.md: a delay is never less than the job's own storing, waiting and printing.
   - Seen: the panicking job is "held up" for `-59.000` ms. Its 59 bytes take no time, and all four lines come at 1152921504606846.976 ms.

### For the owner to decide
README.md or NOTES.md allows each of these, but each could hurt a user.
1. **A message that no console wants can destroy an error.** With 2 slots and a threshold of warning, store the error "brakes", an emergency's "skid" and the debug "chatter". The console prints `** missed 1 record, 1 in all **` and `#1 skid`. The error was lost for a line that nobody will ever print.
2. **An emergency's line can be seconds late.** Pause a port that takes 1 ms a byte, log 40 messages of 100 bytes, resume it, and raise an emergency. Its line comes after 4.2 s, behind the whole backlog.
3. **An interrupted waiter can stall a console and lose records.** A task waits for the port, and an interrupt then works on its CPU for 1 s. The turn passes to it anyway, and the port is silent from 64 ms to 1002 ms. With 4 slots, a task on a third CPU waited 600 ms in all, and 3 records were missed.
4. **A panic prints on a paused console,** which spoils a download. `is_quiet` is true before and after. This is the open question in NOTES.md.
5. **Pauses don't nest.** After two pauses and one resume the console prints, so the first of two borrowers to finish spoils the other's download.
6. **A run that ends paused looks like one where nothing was logged.** With 2 slots, pause the port, log two messages and raise an emergency. The run's text has no lines, and doesn't say that the port is paused, has a backlog or has lost a record.
7. **A panic can lose its first line, which is usually the cause.** With 1 slot, a panic that logs "cause" and "trace" before it prints gets a report and `#1 trace`. Another CPU's emergency during the panic is refused, and no console counts it.
8. **A reservation from another log commits a half-written record.** Make two logs, reserve once in each, and write "pressure is no" in the second. Committing the first's reservation there prints `#0 pressure is no`.
9. **Text can pass for the log's own marks, or reach the terminal.** A newline and the four characters `\x0a` print the same, and a text can end in ` [truncated]`. U+009B, which some terminals take as the start of an escape sequence, goes out as it is.

## 2027-01-09, second review, of 08b8000
I found no new bug. The code is as it was at c2b52c4, so the two bugs above still stand.

**Tried,** from projects that import the package:
- 200,000 random scenarios, each run again with one thing changed: all times multiplied and moved ten years on, idle CPUs or an idle job added, or less spare room in the log. The runs matched. I also checked that consoles agree on each record's number, that reports' totals add up, that no line beats its wire's speed, and that each turn's ending fits its bytes and the next turn.
- 327,376 cuts of characters of 1 to 4 bytes, at every record size and every split into three writes, against a known answer. Also text that isn't UTF-8.
- Timing with up to a million slots, records of 1 MB and 1,000 consoles. Storing a short message took about 12 ns in each. Printing 1 MB of control bytes took 9 ms, and the text of a run with 400,000 lines took 0.6 s.
- A release of an importer that has `must only panic explicitly` and gives `print` its own function. The demo gives README.md's figures.
- The gaps below, which the first review didn't list.

### For the owner to decide
README.md or NOTES.md allows each of these, but each could hurt a user. The port takes 1 ms a byte and the recorder 10 µs, a long message has 100 bytes, and other settings are the defaults.
1. **One device error can silence a console until a panic.** Use README.md's first loop with a UART that fails on its second chunk, and catch that outside the function. The turn is lost with its chunk in flight. After that, an emergency gets no turn or is told to wait, the background task isn't called for, and a pause doesn't make the console quiet. A caller who catches it inside the loop can't `leave`, and can only send again or say that the chunk went out. Then " not safe" prints as `#0  safe`, with nothing missed. `print`'s function can't fail either.
2. **A slow console can keep a panic's message off the recorder for seconds.** Pause the port, log 60 long messages, sleep for 1 s and panic. With the recorder listed first, it has the panic's line at once. With the port first, that takes 6.3 s, in which a watchdog could reset the computer. README.md doesn't say that the order of a scenario's consoles matters.
3. **An emergency's line can wait for an ordinary task's work.** On one of two CPUs, a task logs a long message and then works for 10 s. An NMI there raises an emergency at 2 ms, inside a chunk. The port is silent from 64 ms, and the emergency's line comes at 10.1 s, though the other CPU is idle and the backlog is only 48 bytes.
4. **Pausing the port makes the recorder lose records.** Give the port a threshold of warning, pause it, and log 64 warnings. A second later, log 20 long info messages. The recorder misses 9 of them, since the port still needs all the other slots. Without the pause it misses none.
5. **A run that ends in a panic can show a delayed job as not delayed.** Task A logs 56 bytes and works for 50 ms. Task B wakes on that CPU at 61 ms, with 1 ms of work, and its delay is 49 ms. If another CPU panics at 110 ms, B has been held up just as long, but its delay is 0. The run doesn't mark which delays were cut short.
6. **A reservation that's dropped keeps its slot until a panic.** With 2 slots, reserve twice and forget both, as a writer that fails partway would. An emergency's message is then refused, and the dropped records aren't reported.
7. **A turn from another log can end somebody else's chunk.** Take the first turn on each of two logs, begin a chunk in the second, and pause its console. After `end_chunk` there with the first log's turn, it's quiet although its owner hasn't finished, and the chunk's bytes are never offered again.
