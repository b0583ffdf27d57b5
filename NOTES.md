# Notes

## Open questions
SPEC.md is a brief, so these were decided here.
- **What do the bytes look like?** Lines of text, which README.md describes. The recovery is modeled on FIX, but only offers, orders and confirmations have numbers.
- **Who sends what?** Either side may send all three kinds. The office's queue gets a wholesaler's offers and confirmations as well as its orders.
- **Do numbers start again each day?** No. A wholesaler has one session for good, and its journal is never trimmed.

## What must always hold
1. Every order that a wholesaler sends reaches the office's queue once, in the order of its session's numbers.
2. An order stays in the queue until the office acknowledges it.
3. A resend accounts for every number that was asked for, and marks its messages as repeats.
4. A resend never skips an order, a confirmation or an offer that still stands, and never sends an offer that has expired.
5. A number that's too low and isn't marked as a repeat ends the session, and changes nothing.
6. A number never comes to mean a second message, even after a crash or a power failure.
7. A wholesaler reaches only its own session, and only the office reaches the queue.
