# Reviews

## 2027-01-08, at 8aa4281
**No bug was found.** All of this was tried on the built server:
- 40 random runs of 500 steps against a separate model, with early, repeated and skipped numbers, four desks using both forms of `FETCH`, answers, receipts, `OPEN`, `SESSIONS` and kills. Some began on the last build's journal, and some names were prefixes of others.
- Eight wholesalers and seven desks at once, through 20 kills and shutdowns. Each of 160,000 orders had one id, in session order, and none was shown after its `ACKED`. In 16,000 races of a fetch with an order, no desk was left waiting.
- The largest inputs: 60 wholesalers each releasing 10,000 held orders at once, 1,000 holes, resends of 30,000 and 7,000 numbers in both directions, 3,000 wholesalers, and an upgrade of 600,000 items that was stopped four times. None took more than seconds.
- The edges of times, tokens, names, lines and the 60-second wait, and details that look like replies.
- A journal that's cut short, replaced while in use, reached through a link, opened by a second server or limited in size.

Power failures, a disk that's really full and the limit on wrong tokens weren't tried.

### For the owner to decide
Each of these was seen and could hurt a user, though none plainly breaks a rule. They're worst first. The first five start with this queue: Ann's orders as ids 1 and 2, Bo's order as 3, and Ann's decline as 4.

1. **Should an `ACK` take items that a desk only looked at?** Ann's desk sends `FETCH 0` for an overview, then `FETCH 0 ann` and `ACK 4`. Bo's desk now gets `ITEMS 0`, and only `OPEN bo 0` still shows his order. Likewise `FETCH 0 ann`, `FETCH 0 bo` and `ACK 3` takes Ann's two orders. README.md says so, and it's the open question in NOTES.md. An `ACK` could instead cover just the latest fetch.
2. **Should `ACKED` be given to a retry that takes nothing?** A desk gets all four by `FETCH 0`, and its line drops before its `ACK 4` arrives. Ann's desk fetches hers and sends `ACK 4`. The first desk reconnects, repeats its `ACK 4` and gets `ACKED 4`, but Bo's order is shown again. Without Ann's desk it gets `REFUSED not-fetched`. NOTES.md allows this, so a desk that doesn't check ids could fill that order twice.
3. **Should a receipt count for an answer that was never delivered?** With Ann offline, `SEND ann k CONFIRM 1 yes` gets `SENT 1`. If her `in` is one too high, `LOGIN token 4 2` is welcomed and closes the order for good, though no connection has carried its answer.
4. **Should the office still see a removed wholesaler's open orders?** Once Ann's token is removed, `OPEN ann 0` and `FETCH 0 ann` get `REFUSED unknown-wholesaler`, and `SESSIONS` leaves her out. After `FETCH 0` and `ACK 4`, nothing shows that her two orders have no answer.
5. **Is a log line enough when the journal has lost its end?** After a kill, 400 bytes were cut from the end of the journal's records, as a bad copy might do. The server logs that it removed incomplete lines and starts, and `FETCH 0` gets `ITEMS 0`, though heartbeats had told both wholesalers to forget those messages. After a clean stop, the same cut makes it exit with code 4.
6. **Does a limit on file size count as a full disk for `ACK` too?** NOTES.md only says so of heartbeats. With a running server's limit lowered to 300,000 bytes, orders were accepted up to about 1,800. Every `ACK 256` then got `BYE down` for the minute that it was tried, with the reserve unused, so `FETCH 0` couldn't get past its first page. With a limit of 64 or 128 MiB from the start, the office could empty its queue.
