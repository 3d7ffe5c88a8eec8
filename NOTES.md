# Notes

## Open questions
SPEC.md is a short brief. These are the choices that the owner is most likely to want changed.

1. **What is a cost divided by?** By pages. Every folder that the archive held on the day of the
   work takes a share, gifts included, and the archive bears the gifts' shares.
2. **How much does public access take off?** A percentage that the agreement sets, for each full
   year. The years start at the later of the opening and the work, so new work on papers that have
   long been open isn't free. Papers that have been opened count as open until they're released.
3. **What does a grant require?** That a percentage of the pages it covers stays until a date. If a
   request would break that, the owner chooses: repay the whole grant, or wait for it to end.
4. **Who pays for work that a grant paid for?** It's never billed as work. Otherwise a family that
   repaid the grant would pay for the same work twice.
5. **Can a collection have several owners?** No. It has one owner and one agreement, so whichever
   request breaks a grant repays all of it.

## Rules that must always hold
1. Anything given outright to the archive is never withdrawn.
2. A cost is divided exactly among the contents of what it's recorded on. No cent is lost or made up.
3. However many requests a family makes, no cost is recovered twice.
4. However many requests a family makes, no grant is repaid twice.
5. Papers never leave in breach of a grant, unless that grant is repaid.
6. Public access never raises a charge, or turns it into a payment to the family.
7. A request that's refused changes nothing.
