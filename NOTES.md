# Notes

## Open questions about the spec
- **What if a recovery can't finish?** That happens when no computer has a good copy of a page, or
  no two peers agree on a checkpoint. The spec says that a restart *never* begins during another's
  recovery, so the rotation waits for good, and the report says so. A real mission would want the
  ground to step in.
- **What counts as an excess fault?** Here, more than one computer holding damage at once. A
  computer that is only away for its restart isn't counted, since four can spare one that's away
  and one that's damaged.
- **Who puts the commands in order?** Here the ground numbers them, sends them again when asked, and
  is never wrong. The computers agree on checkpoints and vote on results, but not on the order.

## Rules that must always hold
1. A scheduled restart never begins while another computer is recovering.
2. A checkpoint is trusted only when more peers vouch for it than may be faulty: two of the three.
3. A computer votes again only after every page passes its check and later commands are replayed.
4. Only damaged pages are fetched, and a bad copy from a peer never replaces a page.
5. One faulty computer never gets a wrong result accepted, or stops the others from working.
6. The report hides no period of excess faults, and the same options always give the same report.
