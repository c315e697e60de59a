# Notes

## Open questions about the spec
- **What if a recovery can't finish?** That happens when no peer has a good copy of a page as it was
  at the chosen checkpoint, when no two peers agree on a checkpoint that the computer can reach, or
  when so many messages are lost that commands are issued faster than they arrive. The spec says that
  a restart *never* begins during another's recovery, so the rotation waits for good, and the report
  says so. A real mission would want the ground to step in.
- **Should a computer keep the commands that it has executed?** Here a replay asks the ground for
  them again. After long excess faults the trusted checkpoint is old, so with heavy loss each
  recovery takes longer than the last, and new damage outruns the repairs. A log on board would be
  quick, but would be one more thing for radiation to damage.
- **What counts as an excess fault?** Here, more than one computer holding damage at once. A
  computer that is only away for its restart isn't counted, since four can spare one that's away
  and one that's damaged. One whose pages have been repaired is counted for as long as the ground
  holds a wrong vote of its, since another computer that gets the same damage could second it. That
  ends when the ground hears of its restart, and so always before it rejoins.
- **Is a page repaired if nothing was fetched?** Here it isn't. Damage that the rollback to the
  checkpoint happens to undo is mended, but the report doesn't list or count that page.
- **What can radiation hit?** Here only the working pages, and so any checkpoint that still shares
  the page. The checksums, the saved old pages, the protocol's own state and the messages aren't
  corrupted, so the report says nothing about how the design would stand up to that.
- **Should `--pages` have a limit?** The spec gives none, so too large a number runs out of memory.
- **Who puts the commands in order?** Here the ground numbers them, sends them again when asked, and
  is never wrong. The computers agree on checkpoints and vote on results, but not on the order.

## Rules that must always hold
1. A scheduled restart never begins while another computer is recovering.
2. A checkpoint is trusted only when more peers vouch for it than may be faulty: two of the three.
3. A computer votes again only after every page passes its check and later commands are replayed.
4. Only damaged pages are fetched, and a bad copy from a peer never replaces a page.
5. One faulty computer never gets a wrong result accepted, or stops the others from working.
6. No vote from before a restart counts once its computer has rejoined.
7. The report hides no period of excess faults, and the same options always give the same report.

## Other rules
- A command adds to one of a page's sixteen 32-bit counters. Its result is the counter's new value.
- The ground accepts results in order, each once two computers have voted for it. When it hears that
  a computer has restarted, it withdraws that computer's open votes, and the replay casts them again.
- A computer doesn't look for damage between restarts. One that finds itself disagreeing with its
  peers carries on, and is outvoted until its turn.
- Restart number n, from 1, is due at tick n × `--restart-every`. A late one begins as soon as its
  computer hears that those before it have finished, so after a delay they come back to back.
- Computers talk every 4 ticks, a message takes 1 to 5 ticks, and booting takes 10. A message holds
  at most 64 commands or votes.
- A checkpoint is vouched for only once the ground has accepted the results before it.
- A recovery takes the newest trusted checkpoint. It waits up to 100 ticks to hear from all three
  peers, and for the newest that any has agreed on to be trusted, before it makes do with another.
  That may be any that it hasn't dropped, even one from before its own last agreed checkpoint.
- A working computer drops only the checkpoints from before everyone's last agreed one, and drops
  none from when a restart is due until it hears that the recovery has finished.
- A computer counts as damaged from a flip until its pages next match a right checkpoint, even if a
  second flip happens to undo the first, and after that until its wrong votes are settled or
  withdrawn.
- "Pages repaired" counts fetches, so a page that's hit again during its recovery is listed twice.
- During excess faults, two computers with the same damage can get a wrong result accepted or a
  wrong checkpoint restored. The report counts both.
