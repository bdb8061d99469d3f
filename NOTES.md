# Notes

## Open questions about the spec
- **May a jar really hold less than its label?** The spec limits the *measured* total, and says that residue skews the scales. So here it may, and each fill also reports what the jar really got. With the aim 1% above the label, about 1% of jars are short. That's 6% with 8 hoppers, and 65% at stickiness 20, where a 500 g jar got as little as 466 g. The alternative is to add a margin for the skew, or to reject short jars.
- **May a jar really hold far more than its upper limit?** Here it may, since zeroing hides residue and doesn't remove it. After a change from 10 kg jars to 50 g jars, 44 of the next 300 were over their limit of 55 g, and one got 181 g. The alternative is to wash the hoppers into rework at such a change.
- **Should a jar wait for a closer combination?** Here it takes the best that's within its limits as soon as there is one. So with wide limits and few hoppers settled, a jar aimed at 505 g got 550 g. Waiting for more hoppers would give less away, and slow the line.
- **Which wins, the closest total or the oldest portions?** The spec asks for both. Here they're traded: each jar that a portion has been passed over for is worth 0.1 g of distance from the target. Age never overrides the limits.
- **Whose jar is `ready 7`?** All clients share one series of numbers, and a restart begins it again. So two clients that each send `ready 7` for a new jar are both told of one fill, and a repeat after a restart may get a second fill or another jar's report. The alternative is an id that the client picks, and saved reports.
- **Should a jar that a shutdown abandons be reported as missed?** Here its client's connection just closes. The alternative is a miss with a reason of its own.
- **Who may connect?** The spec names no accounts, so anyone who can reach the port may run the machine.

## Rules that must always hold
1. No jar gets a combination that measures less than its label weight or more than its upper limit.
2. A hopper whose scale hasn't settled is never emptied into a jar.
3. A ready signal gets at most one fill, even if it's sent again with its number before a restart.
4. Every gram that was fed is in a jar, in the rework bin, in a hopper or stuck to one.
5. A jar gets the best combination on offer, and is missed only if none fits. It's then told why.
6. No run of targets and signals can crash the machine, which would lose its books.

## Other rules
- The machine moves in ticks of 50 ms, and stands still until it has a target. It finishes at most 80 jars a minute, and a jar's wait starts when it reaches the chute.
- A jar stays in line if its client disconnects, and a missed jar is never filled later.
- A connection's next command isn't read until its jar is finished, so it has one jar in line at most.
- Portions are made for the first waiting jar's target, or for the current target if no jar waits.
- The ideal portion is a quarter of the aim. Feeders aim for 70% to 130% of that, and each corrects an eighth of its error after every portion.
- A portion under 40% of the ideal is topped up. One that's over twice the ideal, or that was passed over for 30 jars, goes to rework.
- If a jar is waiting, every hopper has settled and nothing fits, the oldest portions that stay under the aim are gathered, and the lightest of them is topped up to complete a combination. If that would take it over twice the ideal, it goes to rework instead.
- A hopper is due for zeroing after six drops. It's zeroed the next time that it empties while no other hopper is zeroing, and the lowest number wins a tie. Until then it stays in use, and nothing limits how long that takes: in 100,000 jars on a full line, a hopper reached 18 drops in a ring of 14, and 21 in a ring of 24.
- A hopper that empties with its scale off by more than a tenth of the ideal portion is zeroed at once, even while others are.
- A hopper's walls hold at most 100 kg of residue. Even the stickiest kimchi in the largest jars has stayed under 20 kg.
- On SIGTERM, no new jar joins the line. Those in it get about three seconds to finish, and watchers get their reports. A client whose jar doesn't finish, or doesn't join, gets no reply.
