# Notes

## Rules that must always hold
1. A restart, scheduled or extra, never begins while another computer is recovering.
2. No restart begins before its tick or happens twice. No scheduled one is skipped or taken out of
   order because of an extra one.
3. A checkpoint is trusted only when more peers vouch for it than may be faulty: two of the three.
   The ground vouches for none.
4. Only a damaged page is fetched or replaced, and only with the trusted checkpoint's own page,
   whether it comes from a peer or from the ground.
5. A computer votes again only after every page passes its check and later commands are replayed.
   From then on, no vote from before its restart counts.
6. One faulty computer never gets a wrong result accepted, or stops the others from working.
7. Two uploads are never closer than `--upload-every` ticks, and none is sent unasked.
8. The report hides no period of excess faults. Every extra restart that was asked for has a row in
   it or is named as never begun, and never both.
9. The same options always give the same report, and each line of `--runs` agrees with its seed's.

## Other rules

### Commands and messages
- A command adds to one of a page's sixteen 32-bit counters. Its result is the counter's new value.
- The ground numbers the commands, sends them again when asked, and is never wrong. It accepts their
  results in order.
- Computers talk every 4 ticks, a message takes 1 to 5 ticks, and booting takes 10. A message holds
  at most 64 commands or votes.

### Restarts
- Restarts begin in the order in which they're due, and turn number n, from 1, is due at tick
  n × `--restart-every`. Of those that are due at one tick, the extra ones go first, from A to D, and
  then the turn, but a computer's extra restart follows its own turn. A late restart begins as soon
  as its computer hears that those before it have finished, so after a delay they come back to back.
- The TICK of `--restart` is digits alone, with no sign.

### Checkpoints
- A checkpoint is vouched for only once the ground has accepted the results before it.
- A recovery takes the newest trusted checkpoint. It waits up to 100 ticks to hear from all three
  peers, and for the newest that any has agreed on to be trusted, before it makes do with another.
  That may be any that it hasn't dropped, even one from before its own last agreed checkpoint. The
  report says that it's "choosing a checkpoint" while it has such a one and hasn't yet taken it, and
  "waiting for two peers to vouch for a checkpoint" while it has none.
- A working computer drops only the checkpoints from before everyone's last agreed one, and drops
  none from when a restart is due until it hears that the recovery has finished.

### Damage
- A flip in a working page also damages any checkpoint that still shares the page.
- A computer doesn't look for damage between restarts. One that finds itself disagreeing with its
  peers carries on, and is outvoted until its next restart.
- A computer counts as damaged from a flip until its pages next match a right checkpoint, even if a
  second flip happens to undo the first, and after that until its wrong votes are settled or
  withdrawn. One that's only away for its restart doesn't count.
- "Pages repaired" counts fetches, so a page that's hit again during its recovery is listed twice,
  and damage that the rollback happens to undo isn't listed.

### Rescue
- Each page has its own wait for `--rescue-after`. It runs from the first question to a peer about
  that page itself, and starts again if the page is repaired and then hit again.
- In "messages sent", each upload is a message of its own, but a request for pages is part of the
  computer's usual message to the ground.
- The ground goes by the last request that it heard, and a message with none withdraws its sender's.
  It uploads a page again only if it's requested again, which may be while the first copy is still
  on its way. So a small `--upload-every` spends uploads on repeats.
