# Reviews

## 2027-01-09, at 28fb6a8
One minor bug, in what README.md promises. No crash, lost jar, second fill or wrong total was found.

### Bug: on a small, busy ring, README.md's "wide enough" targets reject several times too many jars
- **Input:** `--hoppers 8 --stickiness 30 --speed 1000`. Send `check on` and `target 500 530 575`, let the hoppers settle, and send 3,000 `ready` back to back.
- **Right answer:** about 3.5% rejected, and a real average of 530 g. README.md gives that target for that stickiness, promises "no more than about one jar in 25", and says that the trim brings the average to the aim. It names no ring size or pace.
- **What it did:** it rejected 20% (`passed=2391 underweight=520 overweight=89`), and the jars averaged 523 g. Seeds 2 and 3 gave 21% and 22%. Following README.md's formula instead of its table (`500 535 591.2`) gave 18%.
- **How far it goes:** rings of 9, 10, 11 and 12 rejected 17%, 10%, 6% and 4%. On a ring of 8, the table's rows for stickiness 3, 10 and 100 gave 6%, 11% and 16%. The table holds for rings of 14 and 24, and for labels from 50 g to 5 kg. The two rows that were tried on a ring of 8 that settles before each jar held too. Every verdict was true, so the cost is rework.

### For the owner to decide
Each of these follows the written rules, was seen, and could hurt a user.
1. **After a change to smaller jars, checking makes more jars underweight.** With the default options, run 200 jars at `1000 1010 1040` and then 200 at `250 252.5 260`, letting the hoppers settle before each. Unchecked, 2 of the small jars were under their label. Checked, 42 were, and were rejected, as the trim fell as low as -4.1. Should a jar that old residue overfills move the trim?
2. **Old residue overfills many jars, where README.md says "one".** In the same run from `5000 5050 5200`, unchecked, 25 of the 200 were packed over their upper limit. From `9900 9950 10000` to `50 50.5 52` it was 48, with up to 131 g, or 1,030 g at stickiness 30. `stats` counts short jars, but not these. Should it?
3. **A shift's figures can be lost for good.** If a client disconnects before it reads the reply to `reset`, a second `reset` shows no jars. Stopping the server loses the open shift too. Should closing figures be kept or logged?
4. **A reused jar number looks just like a new fill.** After a `reset`, `ready` with `signaled` + 1 gave jar 1's old `fill` line, and no kimchi (NOTES.md, question 2). A second client that sent `ready 2` for 250 g jars got the first one's 500 g report. And after a restart, a resent `ready 1` is filled again. Should a reply show that it's a repeat, or which run it's from?

### What was tried
All of it was on the built server.
- 48,000 jars from 20 clients at once, on 24 mixes of ring, stickiness and wait, with repeats, random targets, switches of checking and about 21,000 resets from two more clients. Every shift's books, the totals, each trim and the watcher's stream agreed with a separate tally.
- Odd numbers, blanks and line endings, long and cut-off lines, HTTP, bad lines amid good ones, and bad options.
- A full line at real speed, an idle client, a watcher that stopped reading for 60,000 jars, and the edge of `forgotten`.
- SIGTERM with a full line, with thousands of unread commands and with a client flooding the server, and SIGINT. Each jar had its report, and the exit took under four seconds.
- Speeds from 1 to 1000, large changes of target on 24 hoppers, and jams with equal limits on 8, 14 and 24.
- Three slips in a scratch copy, which each passed every proof, though tests caught them: a hopper forgets its drops when it's fed, `ready` signals twice in one change, and reworked portions are taken off `fed`. README.md now calls those parts only tested.

## 2027-01-09, second review, at 42dccd3
No new bug was found. The code is the same as in the first review, so its bug and its four questions still stand.

### For the owner to decide
Each of these was seen and could hurt a user, but breaks no written rule.
1. **A client that has gone can still change the target and end the shift.** With the default options, `target 500 505 520` and five jars in line, a client sent `ready`, `reset` and `target 250 252 260` together, and disconnected. Another client then set `target 1000 1010 1040`, which was confirmed. When the first client's jar finished 3.5 seconds later, its other commands ran: the figures for six jars were lost, and the second client's next jar got 250 g. That happened even when the connection was aborted. Nor can a client count on such commands running: one that sent six `ready`, a `target` and a `reset`, and closed, got three jars and nothing else. Should commands that wait behind a jar be dropped once their connection is known to be broken?
2. **A line that alternates labels never learns a trim.** With `--stickiness 30` and `check on`, 1,200 jars ran back to back on README.md's `500 530 575` and on `450 477 517.5`, which has the same proportions. In two runs of 600, 3.3% were rejected. Changing every ten jars gave 6.5%, and changing every jar gave 15%. There's one trim, as README.md says, but its "one jar in 25" doesn't mention short runs. Should each label keep a trim?
3. **A watcher that closes its sending side gets no reports.** A client that sends `watch` and then half-closes, as `echo watch | nc -N` does, gets `watching next=…` and is disconnected with no error. One that does the same after `ready` gets its fill. Should such a watcher be kept, or should README.md say to keep both sides open?
4. **Clients that give up and resend can fill the server.** A connection that's waiting for a jar keeps its place after its client has closed it. With 80 jars in line, each client reconnected and resent its `ready JAR` after every second without a reply. Where the process could have only 1,024 files, they were told `too_many_clients` 802 times in 24 seconds, though only about 80 were connected. With 20,000 files none was refused. Either way, each jar got one fill and its client got the report. Should those places be freed sooner?

### What was tried
All of it was on the built server. What README.md calls proved wasn't checked again.
- Twelve pairs of servers with 600 jars each, on rings of 8 to 14, with random targets and switches of checking. One of each pair was reset before about half of its jars, and their reports and hoppers never differed. Each combination on offer at rest was compared with a search of every subset, `hoppers` agreed with `mass`, and every resting portion was within its limits of size and age.
- 51 runs of 2,000 jars, with labels from 50 g to 9.8 kg and limits from equal to very wide. README.md's standard deviations, its rejects at `500 505 520` and its formula for wide limits held, or nearly, on rings of 14 and 24.
- Alternating sizes, and the wait for zeroing on a slow line, where no hopper went into more than 16 jars between zeros.
- 240,000 checked jars on one connection, with a watcher. It got as many reports, the jars averaged their aim, and memory stayed at 4.6 MB.
- Half-closed connections, a command sent a byte at a time, a last line with no ending, the edge of the longest line, and a `fill` or `reset` reply that's followed by a bad or overlong line. No reply was lost.
- A server that's full of silent, used, watching or closed connections, and SIGTERM with 100 jars and up to 9,000 watchers. Every watcher got all 100 reports, and the exit took 3.6 seconds at most.
- The real pace of the line at six speeds, under floods of `hoppers`, `reset` and `check on`, and after the process was paused for 12 seconds. It kept time, except that `--speed 1000` reached about 920.
- The edges of `--jar-wait` and `--seed`, starting on IPv6, and a second server on the same port.
