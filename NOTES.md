# Notes

## Open questions about the spec
- **What if a split hides a commit from a majority?** A copy may have voted to commit a write, and
  then lost touch with every server that knows the outcome. Either guess could be wrong, so the
  roster stays unusable until one of them is back, even in a view that has a majority of its votes.
  The spec says "only in a view holding a majority", and not "in every such view".
- **Must the serial history follow the clock?** I took it that it needn't. A server that hasn't yet
  noticed a split may still read its own copy in the old view. That transaction goes before the
  newer view's, even if one of those committed a moment sooner.
- **Do servers crash?** The spec speaks only of connections, so they don't. A server that's split
  off by itself stands for one that's down and keeps all that it knew.

## Rules that must always hold
1. A roster is usable only in a view that holds a majority of its copies' votes, so two separate
   groups never both have the right to use it.
2. No copy is read before it has been refreshed for that view.
3. A transaction never commits with operations from two different views.
4. The committed transactions could have run one at a time on a single copy of each roster, in the
   order that's printed. No committed write is lost, and no aborted write is ever seen.
5. Servers that are in the same numbered view agree on who is in it.
6. Once the connections stop changing, each group ends up in a view of its own, and can use every
   roster that it has a majority for, unless it's waiting for the outcome of a commit.
