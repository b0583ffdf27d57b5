# Notes

## What must always hold
1. Every order that a wholesaler sends reaches the office's queue once, in the order of its session's numbers.
2. An order stays in the queue until the office acknowledges it, on a connection whose latest fetch showed it. After `ACKED id`, no fetch shows anything up to that id that was in that fetch.
3. A fetch for one wholesaler shows only that wholesaler's items, oldest first, with none left out before the page is full. An item has the same id, whichever way it's fetched.
4. A resend accounts for every number that was asked for, and marks its messages as repeats. It never skips an order, a confirmation, a decline or an offer that still stands, and never sends an offer that has expired.
5. A number that's too low and isn't marked as a repeat ends the session, and changes nothing. Once a wholesaler's `out` has been accepted, a lower one never is, even after a crash.
6. A line that's refused leaves the session's numbers as they were, and no line uses up more than 1,000,000 of them.
7. A number never comes to mean a second message, even after a crash or a power failure.
8. A wholesaler whose `in` counts only what this journal has really sent it is never refused as too high, even after a crash, or when a `SEND` races its login.
9. The office never gives an order a second answer, even from two desks at once or after a crash.
10. A queued order is listed and counted as open until its wholesaler has said that it has the answer, and once closed it stays closed.
11. A wholesaler reaches only its own session, and only the office reaches the queue. Nothing that a wholesaler is told depends on another's trade.
12. A server that's running has no token that's under 16 bytes, or that can't log in.
13. A line that's cut off before its ending is never acted on.
14. A connection that's been replaced doesn't keep its slot by not reading.
15. Unreadable data never gives a wrong answer, a reset in place of `BYE down`, or a panic at the start.

## Other rules
These are the ones that neither SPEC.md nor README.md gives.

### Sessions
- An offer has expired from the very moment that it names, by the server's clock as each page of 256 numbers is sent. Its time is passed on in UTC, and two ways of writing one moment make the same offer.
- A wholesaler's offer is queued even if it has expired, for the office to judge.
- If a wholesaler's gap covers a message that's already held, that message is still queued. A gap over numbers that have arrived is never too low.
- The lines before one that ends a connection still count, and those after it don't.
- The server finishes its resends in the order that they were asked for.
- Only a login that's accepted takes over from the wholesaler's open connection.
- A wholesaler is `offline` until its login is on disk. A message that's numbered in that moment counts as unsent until the new connection is about to send it, which takes one more write.
- A receipt counts whole or not at all, however many answers it covers.

### The office
- The office has one queue, so an item that one desk has fetched, by name or not, is still shown to the others.
- The next command on a connection cuts a `FETCH`'s wait short, and another desk's `ACK` doesn't. At a shutdown, a `FETCH` that's waiting gets just `BYE shutdown`.

### The disk
- When the disk is full, the office can still fetch and acknowledge, for as long as the store's reserve lasts. A heartbeat with nothing new in either number needs no write. A receipt is only dropped for a full disk, which includes a limit on the size of the journal's file. If it can't be saved for any other reason, its heartbeat gets `BYE down`.
- A resend that meets a damaged message gets `BYE down` in place of that whole page, and a message that needs a damaged row gets it once the earlier resends are finished. A receipt's line is answered once it's saved, even if the orders that it closes can't be read.

### Settings
- WHOLESALERS may also be a JSON object from each token to its name, and `{}` has no wholesalers.
- The server doesn't start if a token has an ASCII control character, or if a wholesaler has the office's token or a name that isn't one word.
- A refused token's message names the setting and the rule, and shows nothing of the setting's value.
