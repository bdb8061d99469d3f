# Notes

## Open questions about the spec
None.

## Rules that must always hold
1. No jar gets a combination that measures less than its label weight or more than its upper limit, whatever the trim.
2. A hopper whose scale hasn't settled is never emptied into a jar.
3. A ready signal gets at most one fill, even if it's sent again with its number before a restart, in whichever shift.
4. Every gram that was fed is in a packed jar, in the rework bin, in a hopper or stuck to one. A rejected jar's kimchi is in the rework bin. The weights in `mass` add up in every shift.
5. A jar gets the best combination on offer, and is missed only if none fits or a shutdown gives up the line. A miss gives its true reason.
6. No run of targets and signals can crash the machine, which would lose its books.
7. Every jar that joined the line gets exactly one report, a fill, a miss or a reject, even when SIGTERM stops the server, and its client and the watchers are told the same.
8. A jar that's reported as missed got no kimchi.
9. No checked jar is packed with less than its label or more than its upper limit really in it, and none within those limits is rejected.
10. Each finished jar is counted as filled, missed or rejected in exactly one shift, however busy the line is. A shift's `signaled` is those jars and the ones that are waiting.
11. A reset never changes which portions a jar gets.
12. A checked jar is never aimed lower than the aim that was set for it.
13. However often `reset N` is sent, by however many clients, shift N ends only once, and its closing figures never change.
14. Once a client has left, it changes neither the target, the checking nor the shift. README.md says what leaving is.

## Other rules
- The limits bind the measured total. What an unchecked jar really gets may be under its label or over its upper limit, also after a change of target, and is reported.
- A jar takes the best combination on offer as soon as one fits. A plant that wants closer fills narrows its limits.
- Each jar that a portion has waited for is worth 0.1 g of distance from the aim, and never overrides the limits.
- There's one line, so all clients share one series of jar numbers. Nothing is saved, and a restart begins a new series, and shift 1. The numbers and the saved reports carry on through a `reset`.
- A jar is counted in the shift in which it's finished. A shift's `signaled` starts at the jars that are waiting, and its `fed` at what's held and stuck. Its other counts start at zero.
- Anyone who can reach the port may run the machine.
- The machine moves in ticks of 50 ms, and stands still until it has a target. It finishes at most 80 jars a minute, and a jar's wait starts when it reaches the chute.
- A jar stays in line if its client disconnects, and a missed or rejected jar is never filled later.
- A client that has left gets `error client_left` even for a command that would have changed nothing, such as a bad target or `reset N` for a shift that has ended.
- A connection counts as aborted once it's reset, even if that's the answer to a reply that was sent after a full close.
- A connection's next command isn't run until its jar is finished, so it has one jar in line at most.
- Portions are made for the first waiting jar's target, or for the current target if no jar waits.
- The checkweigher reads a jar exactly, and takes no time. After a reject, the next jar comes and the portions that stayed behind age, as after a fill.
- After each checked jar that got kimchi, passed or rejected, the trim changes by an eighth of (measured − actual − trim). That step is rounded to the nearest 0.1 g, with halves away from zero. If it would take the trim below 0.0, the trim becomes 0.0, and the next step starts there. Misses and unchecked jars leave the trim alone.
- There's one trim, which belongs to the label of the last checked jar that got kimchi. For any other label it's 0.0, and the next step starts from there.
- A checked jar's working aim uses the latest trim, even if the jar joined the line earlier. It takes the aim's place in choosing a combination, sizing portions and clearing a jam, and so in the rules below. If no jar waits, portions are made for the working aim while checking is on.
- The ideal portion is a quarter of the aim. Feeders aim for 70% to 130% of that, and each corrects an eighth of its error after every portion.
- A portion under 40% of the ideal is topped up. One that's over twice the ideal, or that was passed over for 30 jars, goes to rework.
- If a jar is waiting, every hopper has settled and nothing fits, the oldest portions that stay under the aim are gathered, and the lightest of them is topped up to complete a combination. If that would take it over twice the ideal, it goes to rework instead.
- A hopper is due for zeroing after six drops. It's zeroed the next time that it empties while no other hopper is zeroing, and the lowest number wins a tie. Until then it stays in use, and its wait has no fixed limit: in 100,000 jars on a full line, a hopper reached 18 drops in a ring of 14, and 21 in a ring of 24.
- A hopper that empties with its scale off by more than a tenth of the ideal portion is zeroed at once, even while others are.
- A hopper's walls hold at most 100 kg of residue. Even the stickiest kimchi in the largest jars has stayed under 20 kg.
- During a shutdown, the whole commands that have already arrived are answered, including a repeat. A connection closes when it has none left, or at its first `ready` for a new jar. Half a line is dropped.
- A client that has stopped reading is cut off 3.8 seconds after SIGTERM, with a line on standard error. It's waited for even if no jar is in line, since it may still be owed a report.
