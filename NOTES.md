# Notes

## Rules that must always hold
1. No jar gets a combination that measures less than its label weight or more than its upper limit, whatever the trim.
2. A hopper whose scale hasn't settled is never emptied into a jar.
3. Every jar that joined the line gets exactly one report, a fill, a miss or a reject, even when SIGTERM stops the server, and its client and the watchers are told the same. It gets kimchi at most once, even if its number is sent again before a restart, in whichever shift.
4. A jar gets the best combination on offer, and is missed only if none fits or a shutdown gives up the line. A missed jar gets no kimchi, and its report gives the true reason.
5. No checked jar is packed with less than its label or more than its upper limit really in it, and none within those limits is rejected.
6. A checked jar is never aimed lower than the aim that was set for it.
7. Every gram that was fed is in a packed jar, in the rework bin, in a hopper or stuck to one. A rejected jar's kimchi is in the rework bin. The weights in `mass` add up in every shift.
8. Each finished jar is counted as filled, missed or rejected in exactly one shift, however busy the line is. A shift's `signaled` is those jars and the ones that are waiting.
9. A reset never changes which portions a jar gets.
10. However often `reset N` is sent, by however many clients, shift N ends only once, and its closing figures never change.
11. Once a client has left, it changes neither the target, the checking nor the shift. README.md says what leaving is.
12. No run of targets and signals can crash the machine, which would lose its books.

## Other rules
### The line
- The machine moves in ticks of 50 ms, and stands still until it has a target. It finishes at most 80 jars a minute, since a jar reaches the chute 15 ticks after the last one left. Its wait starts there.
- The best combination is the one that's closest to the jar's aim, or a checked jar's working aim, once 0.1 g is taken off that distance for each jar that each of its portions was passed over for. A rejected jar counts too.

### Portions
- Portions are made for the first waiting jar, or if no jar waits, for the one that would be signaled now. If that jar is checked, "the aim" in these rules is its working aim, with the latest trim, even if the jar joined the line earlier.
- The ideal portion is a quarter of the aim. Feeders aim for 70% to 130% of that, and each corrects an eighth of its error after every portion.
- A portion under 40% of the ideal is topped up. One that's over twice the ideal, or that was passed over for 30 jars, goes to rework.
- If a jar is waiting, every hopper has settled and nothing fits, the oldest portions that stay under the aim are gathered, and the lightest of them is topped up to complete a combination. If that would take it over twice the ideal, it goes to rework instead.

### Zeroing
- A hopper is due for zeroing after six drops. It's zeroed the next time that it empties while no other hopper is zeroing, and the lowest number wins a tie. Until then it stays in use, however long that takes.
- A hopper that empties with its scale off by more than a tenth of the ideal portion is zeroed at once, even while others are.
- A hopper's walls hold at most 100 kg of residue.

### Check-weighing
- The checkweigher reads a jar exactly, and takes no time.
- After each checked jar that got kimchi, passed or rejected, the trim changes by an eighth of (measured − actual − trim). That step is rounded to the nearest 0.1 g, with halves away from zero. If it would take the trim below 0.0, the trim becomes 0.0, and the next step starts there.
- There's one trim, which belongs to the label of the last checked jar that got kimchi. For any other label it's 0.0, and the next step starts there. A new aim or upper limit keeps it, and so does switching checking off and on.
- `check` shows the trim for the current target's label, or 0.0 if there's no target. A report shows the whole trim, even if the upper limit cut the working aim short. `target` shows the aim as it was set.

### Connections
- A connection's next command isn't run until its jar is finished, so it has one jar in line at most.
- A client that signals no jar hasn't left, however soon it closes, and neither has one that only repeats a finished jar's number. A close that arrives after the jar is finished, but before the server has got round to its report, counts as leaving.
- A client that has left gets `error client_left` even for a command that would have changed nothing, such as a bad target or `reset N` for a shift that has ended.
- If a connection is aborted while its jar waits, none of its later commands run. After a full close, they also stop once a reply has bounced.
- While a jar waits, the server takes in 64 KB of its client's later commands, and the system holds some more. A close behind all that is held back, though an abort isn't.
- During a shutdown, the whole commands that have already arrived are answered, including a repeat. A connection closes when it has none left, or at its first `ready` for a new jar. Half a line is dropped.
- A client that has stopped reading is cut off 3.8 seconds after SIGTERM, with a line on standard error. It's waited for even if no jar is in line, since it may still be owed a report.
