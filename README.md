# Taking turns to be repaired

Four satellite computers, A to D, agree on checkpoints and restart in rotation, whether or not they
look faulty. A restarted computer compares its tree of page checksums with its peers', fetches only
the damaged pages, and replays the later commands, while the other three keep working. `turns`
simulates that, flips bits, drops messages, and reports what was repaired.

## Running it
`stet build` writes the program to tmp/main. `tmp/main` alone flies 3,000 ticks with random flips,
and `tmp/main --help` lists the options. This run flips three chosen bits (TICK:COMPUTER:PAGE:BIT):

    $ tmp/main --ticks 700 --flip-chance 0 --flip 100:A:7:0 --flip 120:B:30:5 --flip 130:B:2:5
    Restarts
      computer  began  rejoined  checkpoint  replayed  repaired pages
      A           250       330          48        33  7
      B           500       587         112        32  2, 30

    Excess faults
      from tick 120 to 329: A, B damaged

    Totals
      ticks                        700
      ticks with excess faults     210
      bits flipped                   3
      pages repaired                 3
      messages sent               3476
      messages dropped             372
      commands issued              175
      results accepted             173
      longest wait for a result     20
      wrong results accepted         0
      wrong checkpoints restored     0

A checkpoint is named by the number of commands before it. *Excess faults* are the ticks at which
more than one computer is damaged, or still has a wrong vote standing from when it was. The design
promises no right answers then, though it usually pulls through. The last two totals say whether it
did, judged against a memory that's never damaged.

A million ticks take about three seconds, and each of `--pages` takes about 700 bytes. The exit code
is 0 after any simulation, 2 for a bad option, 3 if the report can't be written, and 102 if memory
runs out.

## What's proved
*Right* means what src/ideal.stet says that an undamaged computer would hold.

Of every flight, whichever messages are lost, late or reordered:
- **No two computers are ever recovering at once.**
- **If bits flip in only one computer, no wrong result is ever accepted,** however many flip.
- **Every computer executes the ground's commands, each once and in order.** Only a recovery's
  rollback goes back, and the replay takes up from just there.
- **Each accepted result was sent by two different computers, as their vote on that command.** It's
  then final, and the next result waits only while no two of the standing votes on it agree.
- **Once a computer has rejoined, no vote from before its restart is left standing.**
- The count of wrong results is 0 exactly when every accepted result is right.

Of each computer:
- **A checkpoint is trusted exactly when two different peers vouch for it,** and only a trusted one is
  agreed on or recovered to. A computer's own word doesn't count, nor does a status that's known to
  be from before its sender's last recovery.
- **A recovering computer casts no vote and vouches for nothing.** It rejoins only after its pages,
  hashed afresh, have given that checkpoint's root, and it has then executed as many commands as the
  ground has announced to it since hearing of the restart. It keeps no result from before the check.
- **The root covers every page,** so two memories that have the same root have the same pages. †
- **A repair replaces only a page that failed its check, and only with the checkpoint's own page,**
  whatever the peers send. †
- **After a check against a right root, its votes are right, and so is each checkpoint that it
  vouches for,** until a bit flips or its next check begins. †

† Unless the pages or answers involved are a collision of SHA-256. The checksums are proved to be
SHA-256 of the whole page, or of both children.

The proofs say that nothing wrong happens, and not that anything gets done. Indexes and arithmetic
are checked at run time, and the program isn't proved never to panic.

## What's only tested
- That recoveries finish, and results keep coming, with one computer damaged, silent or lying. That
  includes which trusted checkpoint is chosen, and that a peer's answers lead to every damaged page.
- That the rotation goes on with two computers damaged in different ways, and that peers keep the
  checkpoint that a recovery needs.
- That results and checkpoints stay right when several computers are damaged one after another, with
  no excess faults, or when one lies outright.
- That the report leaves out no tick of excess faults. A tick is proved to be recorded exactly when
  two computers are marked as damaged, but the marking and the printing are only tested.
- The rest of the report, that it's the same for the same options, and that restarts are on time.

## Where things are
Each computer's rules are in src/computer.stet, which builds on rotation, trust, repair, memory and
tree. None of those knows about the simulator, which is network, satellite, faults, simulation and
report. NOTES.md has the open questions, and the model's assumptions.
