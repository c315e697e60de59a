# Taking turns to be repaired

Four satellite computers, A to D, agree on checkpoints and restart in rotation, whether or not they
look faulty. A restarted computer compares its tree of page checksums with its peers', fetches only
the damaged pages, and replays the later commands, while the other three keep working. `turns`
simulates that, flips bits, drops messages, and reports what was repaired.

## Running it
`stet build` writes the program to tmp/main. `tmp/main` alone flies 3,000 ticks with random flips,
and `tmp/main --help` lists the options. This run flips three chosen bits (TICK:COMPUTER:PAGE:BIT):

    $ tmp/main --ticks 700 --flip-chance 0 --flip 100:A:7:0 --flip 120:B:30:5 --flip 130:B:2:5
    Restarts
      computer  began  rejoined  checkpoint  replayed  repaired pages
      A           250       330          48        33  7
      B           500       587         112        32  2, 30

    Excess faults
      from tick 120 to 329: A, B damaged

    Totals
      ticks                        700
      ticks with excess faults     210
      bits flipped                   3
      pages repaired                 3
      messages sent               3476
      messages dropped             372
      commands issued              175
      results accepted             173
      longest wait for a result     20
      wrong results accepted         0
      wrong checkpoints restored     0

A checkpoint is named by the number of commands before it. *Excess faults* are the ticks at which
more than one computer is damaged. The design promises no right answers then, though it usually
pulls through. The last two totals say whether it did, judged against a memory that's never damaged.

A million ticks take about two seconds, and each of `--pages` takes about 700 bytes. The exit code
is 0 after any simulation, and 2 for a bad option.

## What's proved
- **No two computers are ever recovering at once,** whichever messages are lost, late or reordered.
- **A checkpoint is trusted exactly when two different peers vouch for it,** and a recovery takes up
  only a trusted one. A computer's own word doesn't count.
- **A recovering computer casts no vote and vouches for nothing.** It rejoins only after its pages,
  hashed afresh, have given that checkpoint's root, and it has then executed as many commands as the
  ground has announced to it since the restart.
- A fetched page replaces one only if it has the checksum that the repair wanted for that page.
- A command's ballot has a winner exactly when two computers agree.

## What's only tested
- That the tree covers every page, that the wanted checksums lead back to the trusted root, and that
  exactly the damaged pages are fetched. SHA-256 is assumed to have no collisions.
- That rollback and replay give the right memory, and that votes and vouchers are filed under the
  right computer and command.
- That recoveries finish, and right results keep coming, with one computer damaged, silent or lying.
- That the report leaves out no tick of excess faults, and is the same for the same options.

## Where things are
Each computer's rules are in src/computer.stet, which builds on rotation, trust, repair, memory and
tree. None of those knows about the simulator, which is network, satellite, faults, simulation and
report. NOTES.md has the open questions, and the model's assumptions.
