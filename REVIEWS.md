# Reviews

## 2027-01-09, at 706c383 (extra restarts)
**No bug was found.**

### What was tried
- The 16 given cases, and README.md's examples of extra restarts and many missions. All match.
- Malformed and edge values of `--restart`, the largest value of each interval, of `--pages` and of
  `--seed`, no ticks, total loss, and a full disk for the output.
- 6,000 drawn flights, judged by a separate script. They had up to 40 extra restarts (tied, repeated,
  on a turn's tick, during a recovery), up to 50% loss, rescue on and off, and damage to one computer,
  to several, or to each just after the last one's repair. It checked the restarts' order and ticks,
  overlaps, that only flipped pages were fetched, hidden or invented excess faults, and the CSV line
  against the report.
- 12,000 flights with random flips, rescue and up to 70% loss. None had a wrong result or checkpoint
  without excess faults. In 99 of them, a result waited over 5,000 ticks. The one that was followed
  through is in case 3 below.
- 600 missions of 100,000 ticks, 200 of them with `--flip-chance 0.01 --rescue-after 100`. None was
  left waiting.
- 20 flights of a million ticks with extreme options. The slowest took 21 s. `--runs 3000` took no
  more memory than `--runs 1`.

### For the owner to decide
Each of these is allowed by README.md or NOTES.md, or left open by them, but could hurt a user.

1. **An extra restart can be very late, or never happen.** It waits for every restart that was due
   before it, though the ticket says "at that tick". `--restart-every 30 --restart 2000:D` begins it
   at tick 2348. `--restart-every 20 --restart 2000:D` never does in its 3,000 ticks, and neither the
   report nor the CSV says that it was left out. So a comparison with and without it seems to show
   that it saves nothing. Should it jump the queue, or the report name those that are still waiting?
2. **Restarting a healthy computer can make passing damage permanent.** With
   `--ticks 1000 --flip-chance 0 --pages 1 --flip 0:A:0:0 --flip 0:B:0:0`, all is repaired by tick 277.
   Add `--restart 100:C`, and C takes the wrong page from A and B, and lists it as repaired. Every
   later recovery then restores a wrong checkpoint, and wrong results go from 2 to 13. The totals do
   count that, but no row shows it. Should a row mark a wrong checkpoint?
3. **Results can stop for most of a mission, and `--runs` doesn't show it.**
   `--ticks 1000000 --flip-chance 0.01 --rescue-after 100 --seed 9` accepts 54,500 results of 250,000,
   and none in its last 780,000 ticks, since each recovery replays from checkpoint 10560. Its CSV
   line, `9,341,1470,1,999889,0,0,996853`, has nothing wrong in it and only a recent recovery under
   way. With heavy loss it happens much sooner: `--ticks 12000 --seed 8 --pages 2 --flip-chance 0.001
   --drop-chance 0.7 --checkpoint-every 1 --restart-every 1000 --rescue-after 50`. Should the CSV
   count the accepted results?
4. **Memory grows with the ticks while a computer stays damaged or a recovery is stuck,** since its
   peers keep their checkpoints. README.md sizes memory by `--pages` alone, at 700 bytes each.
   `--ticks 1000000 --pages 65536 --restart-every 100000` takes 1.4 GB, against 77 MB with
   `--flip-chance 0`. `--ticks 1000000 --restart-every 10000000 --checkpoint-every 1 --command-every 1`
   takes 2.5 GB for 64 pages. Should that be bounded, or listed under Limits?

## 2027-01-09, at 9c14562 (second review: speed, older reports and progress)
**Two bugs were found, both of speed.** No wrong answer or panic was seen. The times are from
`stet build`, with a machine on which `--ticks 1000000` alone takes 2 s.

### Bugs
1. **A flight whose recovery is stuck can take minutes, though all that it does is wait.**
   - Input: `--ticks 1000000 --pages 16384 --flip-chance 0.01 --restart-every 250000 --checkpoint-every 1`
   - Right: a report in seconds. A has repaired all that it can by tick 260,000, and from then on
     waits for pages 6105 and 12008. With `--checkpoint-every 1000`, it waits for the same two pages,
     as many messages are sent (5.6 million), and the flight takes 4 s. With `--rescue-after 100`
     added instead, it has all three recoveries and the same frequent checkpoints, and takes 19 s.
   - Seen: 114 s, of which the first 260,000 ticks take 4 s.
   - The default `--checkpoint-every` does it too, with more pages to wait for.
     `--ticks 1000000 --pages 16384 --flip-chance 0.05 --restart-every 250000` takes over 5 minutes,
     against 16 s with `--checkpoint-every 1000`, where A is stuck as well.
2. **With rescue and very heavy damage, a million ticks take minutes.**
   - Input: `--ticks 1000000 --pages 4096 --flip-chance 0.3 --rescue-after 100`
   - Right: a report in seconds. The rescue ticket (b9858fb) says "A million ticks should still take
     seconds, however many pages are uploaded." Without `--rescue-after`, this flight takes 4 s.
     README.md does say "longer under heavy damage", but the ticket makes no such exception.
   - Seen: 164 s, with 48,970 uploads and 165 million messages. With `--flip-chance 1` it took nearly
     8 minutes beside other runs, with 49,729 uploads and 608 million messages.

### What was tried
- About 30 flights of a million ticks that combine many pages, heavy damage, rare restarts, frequent
  checkpoints and rescue. Both bugs came from these.
- 2,500 drawn flights against builds from before rescue (a1b053d) and before extra restarts (1c97ddf).
  Every report is the same, byte for byte, with rescue off and on, and a default flight is as fast.
  In the 1,929 with rescue on and no upload, rescue changed nothing but its two totals.
- 12,000 drawn flights with none, one or two computers damaged in different ways, up to 60% loss,
  extra restarts, and rescue on and off. None had a wrong result or checkpoint. Seven, each with two
  computers damaged, ended in a long replay or with results behind, and all seven had caught up by
  tick 100,000.
- 33 odd command lines, such as `nan`, signs, commas, other scripts' digits and repeated options.
  Each was read sensibly or refused with exit code 2.
- `--runs` into a pipe, which gets each line as its flight ends.

### For the owner to decide
The four cases above still stand. These two are new.

5. **Time grows with `--pages` even when nothing is damaged,** since every recovery checks every page.
   `--ticks 1000000 --pages 65536 --flip-chance 0` takes 95 s. README.md says that a million ticks
   take about five seconds, and names only heavy damage as slowing them. Should it name pages too?
6. **A long list of `--flip` options slows a long flight.** A million ticks with rescue take 2 s with
   2,000 of them, and 16 s with 40,000, which is as many flips as `--flip-chance 0.01` makes. Is
   replaying a recorded list of flips a use that should be fast?
