# Notes

## Open questions about the spec
- **Is a lot usable at the very time of its expiry?** We say no, which is the safer reading. With dates, a lot that's good through the 10th is given the 11th as its expiry.
- **What is withdrawing by "preference"?** The spec names it once, and doesn't say more. Here the caller lists the lots that they prefer, best first, and says whether other lots will do.

## Rules that must always hold
1. No unit appears or vanishes. For every lot, the units held, withdrawn and discarded add up to the units received.
2. I'm never handed anything from an expired lot.
3. A withdrawal gives me exactly what I asked for, under every key, or takes nothing.
4. I can't return more than my receipt shows, however many times I try, and each unit goes back to the lot that it came from.
5. The receipts account for every unit that's out of a lot.
6. Lots are used in the order that I asked for, and I'm not refused while they can supply me.
