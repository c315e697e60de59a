# Notes

## Open questions about the spec
None.

## Rules that must always hold
1. A restart, scheduled or extra, never begins while another computer is recovering.
2. A checkpoint is trusted only when more peers vouch for it than may be faulty: two of the three.
3. A computer votes again only after every page passes its check and later commands are replayed.
4. Only damaged pages are fetched, and a bad copy from a peer never replaces a page.
5. One faulty computer never gets a wrong result accepted, or stops the others from working.
6. No vote from before a restart counts once its computer has rejoined.
7. The report hides no period of excess faults, and the same options always give the same report.
8. A page from the ground replaces only a damaged page, and only with the trusted checkpoint's own.
   The ground vouches for no checkpoint.
9. Two uploads are never closer than `--upload-every` ticks, and none is sent unasked.
10. Each line of `--runs` agrees with that seed's own report.
11. An extra restart never begins before its tick, and never happens twice.
12. No scheduled restart is skipped, brought forward or taken out of order because of an extra one.
13. Every extra restart that was asked for has a row or is named as never begun, and never both.

## Other rules
- A command adds to one of a page's sixteen 32-bit counters. Its result is the counter's new value.
- The ground numbers the commands, sends them again when asked, and is never wrong. A computer keeps
  none that it has executed, so a replay fetches them again.
- The ground accepts results in order, each once two computers have voted for it. When it hears that
  a computer has restarted, it withdraws that computer's open votes, and the replay casts them again.
  Until then, a recovering computer's old vote counts.
- Radiation hits only the working pages, and so any checkpoint that still shares the page. It spares
  the checksums, the saved old pages, the protocol's own state and the messages.
- A computer doesn't look for damage between restarts. One that finds itself disagreeing with its
  peers carries on, and is outvoted until its turn.
- Scheduled restart number n, from 1, is due at tick n × `--restart-every`.
- Restarts, scheduled and extra, begin in the order in which they're due. A late one begins as soon
  as its computer hears that those before it have finished, so after a delay they come back to back.
- Of the restarts that are due at one tick, the extra ones go first, from A to D, and then the
  scheduled one. But a computer's extra restart follows its own turn.
- The TICK of `--restart` is digits alone, with no sign.
- Computers talk every 4 ticks, a message takes 1 to 5 ticks, and booting takes 10. A message holds
  at most 64 commands or votes.
- A checkpoint is vouched for only once the ground has accepted the results before it.
- A recovery takes the newest trusted checkpoint. It waits up to 100 ticks to hear from all three
  peers, and for the newest that any has agreed on to be trusted, before it makes do with another.
  That may be any that it hasn't dropped, even one from before its own last agreed checkpoint.
- The report says that a recovery is "choosing a checkpoint" while it has such a one and hasn't yet
  taken it. With none, it's "waiting for two peers to vouch for a checkpoint".
- A working computer drops only the checkpoints from before everyone's last agreed one, and drops
  none from when a restart is due until it hears that the recovery has finished.
- A computer counts as damaged from a flip until its pages next match a right checkpoint, even if a
  second flip happens to undo the first, and after that until its wrong votes are settled or
  withdrawn. One that's only away for its restart doesn't count.
- "Pages repaired" counts fetches, so a page that's hit again during its recovery is listed twice,
  and damage that the rollback happens to undo isn't listed.
- During excess faults, two computers with the same damage can get a wrong result accepted or a
  wrong checkpoint restored. The report counts both.
- Each page has its own wait for `--rescue-after`. It runs from the first question to a peer about
  that page itself, and starts again if the page is repaired and then hit again.
- A request for pages rides on the computer's usual message to the ground, so it adds nothing to
  "messages sent". Each upload is a message of its own.
- The ground goes by the last request that it heard, and a message with none withdraws its sender's.
  It uploads a page again only if it's requested again, which may be while the first copy is still
  on its way. So a small `--upload-every` spends uploads on repeats.
