# Reviews

## 2027-01-08, at 8aa4281
**No bug was found.** All of this was tried on the built server:
- 40 random runs of 500 steps against a separate model, with early, repeated and skipped numbers, four desks using both forms of `FETCH`, answers, receipts, `OPEN`, `SESSIONS` and kills. Some began on the last build's journal, and some names were prefixes of others.
- Eight wholesalers and seven desks at once, through 20 kills and shutdowns. Each of 160,000 orders had one id, in session order, and none was shown after its `ACKED`. In 16,000 races of a fetch with an order, no desk was left waiting.
- The largest inputs: 60 wholesalers each releasing 10,000 held orders at once, 1,000 holes, resends of 30,000 and 7,000 numbers in both directions, 3,000 wholesalers, and an upgrade of 600,000 items that was stopped four times. None took more than seconds.
- The edges of times, tokens, names, lines and the 60-second wait, and details that look like replies.
- A journal that's cut short, replaced while in use, reached through a link, opened by a second server or limited in size.

Power failures, a disk that's really full and the limit on wrong tokens weren't tried.

### For the owner to decide
Each of these was seen and could hurt a user, though none plainly breaks a rule. They're worst first. The first five start with this queue: Ann's orders as ids 1 and 2, Bo's order as 3, and Ann's decline as 4.

1. **Should an `ACK` take items that a desk only looked at?** Ann's desk sends `FETCH 0` for an overview, then `FETCH 0 ann` and `ACK 4`. Bo's desk now gets `ITEMS 0`, and only `OPEN bo 0` still shows his order. Likewise `FETCH 0 ann`, `FETCH 0 bo` and `ACK 3` takes Ann's two orders. README.md says so, and it's the open question in NOTES.md. An `ACK` could instead cover just the latest fetch.
2. **Should `ACKED` be given to a retry that takes nothing?** A desk gets all four by `FETCH 0`, and its line drops before its `ACK 4` arrives. Ann's desk fetches hers and sends `ACK 4`. The first desk reconnects, repeats its `ACK 4` and gets `ACKED 4`, but Bo's order is shown again. Without Ann's desk it gets `REFUSED not-fetched`. NOTES.md allows this, so a desk that doesn't check ids could fill that order twice.
3. **Should a receipt count for an answer that was never delivered?** With Ann offline, `SEND ann k CONFIRM 1 yes` gets `SENT 1`. If her `in` is one too high, `LOGIN token 4 2` is welcomed and closes the order for good, though no connection has carried its answer.
4. **Should the office still see a removed wholesaler's open orders?** Once Ann's token is removed, `OPEN ann 0` and `FETCH 0 ann` get `REFUSED unknown-wholesaler`, and `SESSIONS` leaves her out. After `FETCH 0` and `ACK 4`, nothing shows that her two orders have no answer.
5. **Is a log line enough when the journal has lost its end?** After a kill, 400 bytes were cut from the end of the journal's records, as a bad copy might do. The server logs that it removed incomplete lines and starts, and `FETCH 0` gets `ITEMS 0`, though heartbeats had told both wholesalers to forget those messages. After a clean stop, the same cut makes it exit with code 4.
6. **Does a limit on file size count as a full disk for `ACK` too?** NOTES.md only says so of heartbeats. With a running server's limit lowered to 300,000 bytes, orders were accepted up to about 1,800. Every `ACK 256` then got `BYE down` for the minute that it was tried, with the reserve unused, so `FETCH 0` couldn't get past its first page. With a limit of 64 or 128 MiB from the start, the office could empty its queue.

## 2027-01-08, at 45ea444
**Two bugs were found.** Both are panics when a saved row can't be read, and neither showed on a healthy disk. This review looked where the last one didn't, on the built server. A tracer of its system calls stood in for the failing disk and the public address, so those weren't real ones.
- Whole orders, from `NEW` to receipt, by four wholesalers and four desks through 321 power cuts that undid unsynced writes to files. In 158 of those rounds, 1% of writes or syncs failed too. None of 3 million orders was lost, reordered or shown after its `ACKED`, and no number was reused.
- Disks of 30 to 150 MB, filled by a wholesaler or by another program. The office could go on fetching and acknowledging, and logins came back with the room. It only got stuck when the room that the store freed was taken too.
- The table files in `store/`: missing, cut short, swapped, with failing reads, and with one bit flipped in each of 100 places. Also a restored backup, and DATA_THERE.
- The limit on wrong tokens, 1,100 strangers that each send a byte, both timeouts, lines that trickle in, half-closed connections and slow readers. One that read a resend at 1.5 KB a second was reset with no `BYE`, despite its heartbeats, which is the listener's own limit.
- 900,000 closed orders, a resend of 400,000 expired offers, and others trading beside 5,000 such resends. No reply that was timed took over 7 seconds.
- Odd keys, details and times, through a kill and after they had moved to the table files.

A shortage of memory and a clock that's set back weren't tried.

### Bugs
Both start from an empty journal. Ann sends orders 1 to 20,000, with details such as `roses-005000-` padded with `x` to 1,000 bytes, and then `HEARTBEAT 20001 1`. A few seconds later, `store/` has one `.table` file, of about 1,046,000 bytes.

1. **One damaged row locks a wholesaler out, and then makes every start panic.**
   - *Input:* The office confirms orders 1 to 12,000. Stop the server, flip one bit 72% of the way into the table file (70% to 74% all did it), and start it. Ann sends `LOGIN token 20001 12001`. Then stop the server and start it again.
   - *Right answer:* Ann gets `WELCOME 12001 20001`, since her receipt was saved, or at worst `BYE down`, which README.md gives when "the journal couldn't be read or written". The server then starts, as it did a moment before with the same file, or exits with 4, which src/main.stet gives for damaged data. src/sweeping.stet says that if the disk fails, what's left just waits.
   - *What it did:* That login and every later one of hers, even with `in` 1, panicked and was reset with no line. Bo could still trade. Every later start panicked with "the task gave up" and exit code 101, so nobody could. It started again once the bit was put back, or Ann's token was removed.
2. **A `SEND` or a `REPEAT` that needs an unreadable row gets a panic and a reset, and not `BYE down`.**
   - *Input:* Stop the server, flip a bit in the text `roses-005000-` in the table file, and start it. The office sends `SEND ann k1 CONFIRM 5000 yes`, or Ann sends `REPEAT 5000` with her order.
   - *Right answer:* `BYE down`, as README.md says, and as `OPEN ann 4999` and `FETCH` get for the same row.
   - *What it did:* It logged a panic with the code `damaged_row` and reset the connection with no line, on every retry, so the client can't tell it from a dropped line. If `SEND bo k2 ORDER buckets` was written just ahead of that `SEND`, it was saved, but its `SENT 1` was lost too. A read that fails with EIO, on a file that's sound, also got a reset.

### For the owner to decide
The last review's six questions are still open. These two were seen as well.

1. **What should happen after a backup is restored?** README.md advises backups, and doesn't say. Take one after Ann's orders 1 and 2. She then gets `NEW 1 CONFIRM 1 yes`, sends order 3, and a heartbeat tells her to forget it. Restore the backup. `LOGIN token 4 2` gets `BYE too-high 1`, but only until `SEND ann k2 DECLINE 2 sold out` gets `SENT 1`. The same login is then welcomed, and closes order 2, though she has never seen its decline. Her later orders are held behind the forgotten 3, and the id 3 goes to Bo's next order.
2. **Should the office be able to get past a damaged item?** With bug 2's flipped bit, the server starts with no warning. `FETCH 0` and `FETCH 0 ann` get `BYE down` from id 4,865 on, and `ACK 5000` gets `REFUSED not-fetched`, so her 15,000 later orders can't be fetched. After about 290,000 more orders from Bo, his messages and a `SEND` to Cy got `BYE down` too. The log says to copy that file from a backup, but README.md only calls for one before an upgrade.

## What became of these
Both bugs are mended. So are the first review's questions 1 to 3, and the false receipt after a restored backup. The owner has settled the other questions with no change in behavior.
