# Notes

## Open questions
None.

## What must always hold
1. Every order that a wholesaler sends reaches the office's queue once, in the order of its session's numbers.
2. An order stays in the queue until the office acknowledges it, on a connection whose latest fetch showed it. After `ACKED id`, no fetch shows anything up to that id that was in that fetch.
3. A resend accounts for every number that was asked for, and marks its messages as repeats.
4. A resend never skips an order, a confirmation, a decline or an offer that still stands, and never sends an offer that has expired.
5. A number that's too low and isn't marked as a repeat ends the session, and changes nothing.
6. A number never comes to mean a second message, even after a crash or a power failure.
7. A wholesaler reaches only its own session, and only the office reaches the queue. Nothing that a wholesaler is told depends on another's trade.
8. A line that's cut off before its ending is never acted on.
9. A connection that's been replaced doesn't keep its slot by not reading.
10. Once a wholesaler's `out` has been accepted, a lower one never is, even after a crash.
11. A line that's refused leaves the session's numbers as they were, and no line uses up more than 1,000,000 of them.
12. A server that's running has no token that's under 16 bytes, or that can't log in.
13. The office never gives an order a second answer, even from two desks at once or after a crash.
14. A queued order is listed and counted as open until its wholesaler has said that it has the answer, and once closed it stays closed.
15. A fetch for one wholesaler shows only that wholesaler's items, oldest first, with none left out before the page is full.
16. An item has the same id, whichever way it's fetched.
17. A wholesaler whose `in` counts only what this journal has really sent it is never refused as too high, even after a crash, or when a `SEND` races its login.
18. Unreadable data never gives a wrong answer, a reset in place of `BYE down`, or a panic at the start.

## Other rules
- An offer has expired from the very moment that it names, by the server's clock as each page of 256 numbers is sent. Its time is passed on in UTC.
- A wholesaler's offer is queued even if it has expired, and its confirmation or decline even if it names no order, or one that it has answered before. The office judges those.
- If a wholesaler's gap covers a message that's already held, that message is still queued. A gap over numbers that have arrived is never too low.
- The lines before one that ends a connection still count, and those after it don't.
- The server finishes its resends, in the order that they were asked for, before it sends anything new.
- A resend that meets a damaged message gets `BYE down` in place of that whole page. A message that needs a damaged row gets it once the earlier resends are finished.
- A login that's refused leaves the wholesaler's open connection alone.
- A heartbeat with nothing new in either number needs no write. When the disk is full, one that announces a new `out` gets `BYE down`, and any other is answered, though its receipt may be dropped. If a receipt can't be saved for any other reason, its heartbeat gets `BYE down`. A limit on the size of the journal's file counts as a full disk.
- A wholesaler is `offline` until its login is on disk. A message that's numbered in that moment counts as unsent until the new connection is about to send it, which takes one more write.
- A receipt counts whole or not at all, however many answers it covers. Its line is answered once it's saved, even if the orders that it closes can't be read.
- A session that was journaled before announcements were saved has announced nothing, and keeps whatever numbers have arrived.
- In a journal from before receipts, an order's first confirmation is its answer, and nothing is received until its wholesaler next logs in. Any later confirmations are still resent.
- A name that has several tokens has one line in `SESSIONS`.
- The office has one queue, so two of its connections that fetch alike are shown the same items. Fetching by name doesn't hide an item from other desks.
- The next command on a connection cuts a `FETCH`'s wait short. Another wholesaler's item or another desk's `ACK` doesn't.
- When the disk is full, the office can still fetch and acknowledge, for as long as the store's reserve lasts.
- A refused token's message names the setting and the rule, and shows nothing of the setting's value. A token with an ASCII control character is refused too.
- WHOLESALERS may also be a JSON object from each token to its name, and `{}` has no wholesalers.
- The server doesn't start if a wholesaler has the office's token, or a name that isn't one word.
