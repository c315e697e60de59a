# Taking turns to be repaired

Radiation silently damages the memory of a satellite's computers. One defense is to carry four of
them, and to restart each in rotation, whether or not it looks faulty, so that it can repair its
memory while the other three keep working. This program, `turns`, simulates that design. It flips
bits and drops messages, and reports what was repaired and when too many computers were damaged at
once. You can use it to see how often the computers have to restart to keep up with the damage.

## How the design works
A *flight* is one run of the simulator, and its time is counted in *ticks*. The four computers are
named A to D, and each one's *peers* are the other three. Their memory is divided into *pages*.

*The ground* is the station on Earth. It sends numbered commands, which all four computers execute.
A computer's answer to a command is its *vote*, and the ground accepts a result once two computers
have voted for it. So one damaged computer is outvoted.

Every so many commands, each computer keeps a *checkpoint*, which is its memory as it was then. A
checkpoint is named by the number of commands before it. Each page has a checksum, and those are
combined in a tree, whose top checksum is its *root*. A computer *vouches* for a checkpoint by
telling its peers the root that it has for it, and it *trusts* a checkpoint when two of its peers
vouch for the same root. It *agrees on* a trusted checkpoint that matches its own.

A *turn* is a scheduled restart, and the turns go round from A to D. A restart begins a *recovery*.
The computer rolls its memory back to a trusted checkpoint, compares its tree with its peers', and
fetches only the pages that differ. It then *replays* the later commands, and *rejoins* the others,
which means that it votes again.

## Running it
`stet build` writes the program to tmp/main. With no options, `tmp/main` flies 3,000 ticks with
random flips, and `tmp/main --help` lists the options. This flight has no random flips, but three
chosen ones, each written as TICK:COMPUTER:PAGE:BIT:

    $ tmp/main --ticks 700 --flip-chance 0 --flip 100:A:7:0 --flip 120:B:30:5 --flip 130:B:2:5
    Restarts
      computer  began  rejoined  checkpoint  replayed  repaired pages
      A           250       330          48        33  7
      B           500       587         112        32  2, 30

    Excess faults
      from tick 120 to 329: A, B damaged

    Totals
      ticks                        700
      ticks with excess faults     210
      bits flipped                   3
      pages repaired                 3
      messages sent               3476
      messages dropped             372
      commands issued              175
      results accepted             173
      longest wait for a result     20
      wrong results accepted         0
      wrong checkpoints restored     0

Each row under Restarts is one recovery. Here A restarted at tick 250, went back to checkpoint 48,
fetched page 7, replayed 33 commands and rejoined at tick 330.

*Excess faults* are the ticks at which more than one computer is damaged, or still has a wrong vote
standing from when it was. The design promises no right answers then, since two computers with the
same damage can get a wrong result accepted or a wrong checkpoint restored. It usually pulls through,
and the last two totals say whether it did, judged against a memory that's never damaged.

A million ticks take about two seconds, and longer with many pages or heavy damage (see Limits). Each
of `--pages` takes about 700 bytes at launch, or 800 with rescue, and there's no limit on them. The
exit code is 0 after any simulation, 2 for a bad option, 3 if the output can't be written, and 102 if
memory runs out.

### Rescue
Sometimes no peer has a good copy of a page. *Rescue* lets the ground supply one. With
`--rescue-after N`, a recovering computer that has asked its peers for a page for N ticks asks the
ground too, and takes the first good copy. The ground works the page out from the memory at launch
and the commands. It uploads one page at a time, the lowest-numbered first, and at least
`--upload-every` ticks apart (20 by default). Its page is checked like a peer's.

A page from the ground has a star in its restart's row, as in `2, 7*, 30`. The totals gain `pages
rescued`, which counts the stars, and `pages uploaded`, which also counts those lost or refused.

### Extra restarts
`--restart TICK:COMPUTER` gives that computer an extra restart, and can be repeated. It uses up no
turn, and its row has a plus. Without it, this flight has excess faults from tick 600 to 1074:

    $ tmp/main --ticks 1200 --flip-chance 0 --flip 100:D:7:0 --flip 600:A:9:0 --restart 300:D
    Restarts
      computer  began  rejoined  checkpoint  replayed  repaired pages
      A           250       275          48        20  -
      D+          300       371          64        28  7
      B           500       520         112        18  -
      C           750       770         176        16  -
      D          1000      1026         240        16  -

    Excess faults
      none
    ...

Only one computer recovers at a time. So an extra restart waits for any restart that was due before
it and hasn't finished, and a turn waits for an extra restart in the same way. If the flight ends
first, the last line under Restarts names them, in the order in which they would have begun:

      Extra restarts that never began: 120:D, 250:B, 250:A

### Many flights
`--runs N` flies N seeds, counting up from `--seed`, and prints a line of CSV as each one ends:

    $ tmp/main --ticks 100000 --flip-chance 0.01 --rescue-after 100 --seed 5 --runs 3
    seed,recoveries,pages repaired,pages rescued,excess ticks,wrong results,wrong checkpoints,recovering since,results accepted,longest wait,extras not begun
    5,398,3373,1,99874,0,0,99750,24997,174,0
    6,399,3337,1,99870,1,0,,24998,45,0
    7,399,3359,1,99938,0,0,,24997,25,0

`recoveries` counts those that finished, `recovering since` is when an unfinished one began, and
`extras not begun` counts the extra restarts that the report names as never begun. The other counts
are the report's totals. A flight whose results have stopped has few accepted, and a long wait.

## Limits
A recovery that can't finish holds up the rotation, and the report says what it's waiting for. That
happens in these cases:
- No peer has a good copy of a page, and rescue is off.
- No two peers vouch for a checkpoint that the computer can reach. The ground vouches for none.
- Two peers have vouched for a wrong checkpoint and then lost a page of it, so the ground's page is
  refused.
- So many messages are lost that commands are issued faster than they arrive, as with
  `--drop-chance 0.8 --command-every 1`.
- Bits flip faster than a computer can repair them, as with `--flip-chance 0.1`.

Restarting a healthy computer while two of its peers have the same damage can spread that damage for
good. Its row reads as a repair, and the wrong checkpoints show only in the totals. In
`--ticks 1000 --flip-chance 0 --pages 1 --restart 100:C --flip 0:A:0:0 --flip 0:B:0:0`, C takes the
wrong page from A and B, and all four recoveries restore a wrong checkpoint. Without the `--restart`,
both A and B are repaired.

An extra restart doesn't jump the queue. If turns fall due faster than recoveries finish, it waits
for all that are overdue, so with `--restart-every 10 --restart 300:D` it begins at tick 1129. With
`--restart-every 20 --restart 2000:D` the flight ends first, and the report says so.

A replay fetches its commands from the ground again. So if long excess faults leave only an old
checkpoint trusted, each recovery takes longer than the last, and results can stop though the
rotation goes on. Rescue doesn't help there, as
`--ticks 1000000 --flip-chance 0.01 --rescue-after 100 --seed 9` shows.

A flight's time grows with its messages, and a recovery asks a peer for every page that it lacks, every
4 ticks, until it gets a good copy. So a flight is slow when hundreds of pages are wanted at once for
most of it. That happens with rescue under very heavy damage, where the peers have lost the pages too,
and the ground sends only one for each `--upload-every`.
`--ticks 1000000 --pages 4096 --flip-chance 0.3 --rescue-after 100` sends 165 million messages, against
5 million in a default flight of that length, and takes about 25 seconds. With `--flip-chance 1` it
sends 608 million, and takes about 75. Time also grows with `--pages`, since every recovery hashes
them all.

A long list of `--flip` slows a long flight, since each tick looks through the whole list. With
40,000 of them, a million ticks took 19 seconds, against 2 by default.

Memory grows with the ticks while a computer stays damaged or a recovery is stuck, since its peers
keep their checkpoints for it. `--ticks 1000000 --pages 65536 --restart-every 100000` takes about
900 MB, against 90 MB with `--flip-chance 0`.

## What's proved
A proof covers every input, and `stet prove` checks them all. *Right* means what an undamaged computer
would hold or answer, as src/ideal.stet defines it.

The proofs take it that bits flip only in the working pages, as in the simulator. They don't cover
damage to checksums, saved old pages, messages, or the rest of a computer's state, such as its record
of whose restart is next.

These rules are proved of every flight, with or without rescue or extra restarts, whichever messages
are lost, late or reordered:
- **No two computers are ever recovering at once.**
- **An extra restart never begins before its tick, or happens twice,** and each was asked for.
- **An extra restart that was asked for is listed as never begun exactly when it hasn't begun.**
  Printing that list, and the rows of the others, is only tested.
- **The scheduled restarts go round A, B, C, D with none skipped or early,** whatever extra ones come
  between them.
- **If only one computer is hit in the whole flight, no wrong result is ever accepted,** however many
  of its bits flip.
- **Every computer executes the ground's commands, each once and in order.** Only a recovery's
  rollback goes back, and the replay takes up from just there.
- **Each accepted result was sent by two different computers, as their vote on that command.** It's
  then final. The next result is accepted as soon as the ground holds two votes on it that agree.
- **Once a computer has rejoined, the ground holds no open vote from before its restart.** A vote
  is open until its command has a result. An old one can still count during the recovery, until the
  ground hears of the restart and withdraws it. The replay then casts it again.
- **No two uploads are sent less than `--upload-every` ticks apart.**
- The count of wrong results is 0 exactly when every accepted result is right.

These are proved of each computer:
- **A checkpoint is trusted exactly when two different peers vouch for it,** and only a trusted one is
  agreed on or recovered to. A computer's own word doesn't count, nor does a message that's known to
  be from before its sender's last recovery.
- **A recovering computer sends no vote and vouches for nothing.**
- **It rejoins only after its pages pass their check and later commands are replayed.** The check
  hashes every page afresh, and has to give the trusted checkpoint's root. The replay goes as far as
  the latest command that the ground has told it of, in a reply that knows of the restart. No result
  from before the check is kept.
- **The root covers every page,** so two memories that have the same root have the same pages. †
- **A repair replaces only a page that failed its check, and only with the checkpoint's own page,**
  whatever the peers or the ground send. † An upload changes nothing about restarts or trust.
- **Once it has passed a check against a right checkpoint, its votes are right, and so is each
  checkpoint that it vouches for,** until one of its bits flips or its next check begins. † A trusted
  checkpoint can be wrong, if two peers have the same damage.

These are proved of the ground:
- **It uploads a page only to a computer that has asked for it at some time,** and the page is right
  for the checkpoint that was asked about.
- **It uploads the lowest-numbered page on its list of requested pages.** That the list follows the
  last request that it heard, and so drops a page that's no longer wanted, is only tested.

† This holds unless the pages or answers involved are a collision of SHA-256. The checksums are proved to be
SHA-256 of the whole page, or of both children.

The proofs say that nothing wrong happens, and not that anything gets done. Indexes and arithmetic
are checked at run time, and the program isn't proved never to panic.

## What's only tested
Tests try these on chosen and on generated flights. `stet test` runs them, and `stet test --scripts`
adds the long flights in test/.
- Recoveries finish, and results keep coming, with one computer damaged, silent or lying. That
  includes which trusted checkpoint is chosen, and that a peer's answers lead to every damaged page.
- The rotation goes on with two computers damaged in different ways, and peers keep the checkpoint
  that a recovery needs.
- Results and checkpoints stay right when several computers are damaged one after another, with no
  excess faults, or when one lies outright.
- The report leaves out no tick of excess faults. A tick is proved to be recorded exactly when two or
  more computers are marked as damaged, but the marking and the printing are only tested.
- A computer asks the ground on time, lost requests and uploads are tried again until a page is
  rescued, and no command or vote waits for an upload.
- Extra restarts do happen, in the order of their ticks, and each has either a row with a plus or a
  place in the line of those that never began.
- The options are read correctly, and are handed to the flight that the proofs are about.
- Each line of `--runs` agrees with its seed's report.
- The report gives the true reason why a recovery hasn't yet taken a checkpoint.
- A peer's answer takes hardly longer for the checkpoints that it holds, however many they are.
- Restarts are on time, the rest of the report is right, and the same options give the same report.

## Where things are
NOTES.md has the rules that must always hold, and the model's finer points. The code is in src/.
- A computer's state is in computer.stet, and what it does is in computer/, where rules.stet spells
  out its longer claims. It builds on plan, rotation, trust, repair, memory, past and tree.
- The ground is in ground, rescue and archive. Neither it nor a computer knows about the simulator.
- The simulator flies a scenario in simulation, over the links in satellite and network. The modules
  judge and faults assess the flight, and report puts it into words. The rules that are proved of
  every flight are in simulation/guarantees.stet, and on the types Simulation and Satellite.
- A module's tests are beside it. Those that run the whole command are in main.tests and end_to_end/.
