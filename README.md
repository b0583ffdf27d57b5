# Flower order sessions

This is a TCP server for a flower exporter that trades offers and orders with wholesalers whose connections drop. Both sides number their messages, and the server keeps them in a journal on disk. After a dropped connection or a restart, each side asks for the numbers that it missed. Orders, confirmations and declines are repeated, and offers that have expired are skipped.

What wholesalers send goes to the queue of the exporter's office, once each and in order, and stays there until the office acknowledges it. The server then follows each order until the office has answered it and its wholesaler has that answer.

It's proved that each order is queued once and in order, that a resend never skips one, and that none is answered twice. Reading and writing the lines, and recovering from crashes, are only tested. [What's proved](#whats-proved) has the whole list.

## Running it
Build the server and start it, with one port for wholesalers and one for the office.

    stet build
    WHOLESALERS=ann:ann-0123456789abcdef,bo:bo-0123456789abcdef \
    OFFICE_TOKEN=office-0123456789abcdef \
    tmp/main --listen 127.0.0.1:7000 --office 127.0.0.1:7001

That gives tokens to two wholesalers, ann and bo, and to the office. The first start creates an empty journal in the folder `data`.

Clients send lines of plain text, so netcat or any other TCP client will do. Connect as the office in a second terminal, and as Ann in a third.

    nc 127.0.0.1 7001    # the office
    nc 127.0.0.1 7000    # Ann

**A minute's silence ends a connection,** with `BYE silent`, so read the example through before you connect. Nothing that was saved is lost, and you can connect and log in again. Once Ann has sent her orders, her login is `LOGIN ann-0123456789abcdef 3 3`. To start over, stop the server, remove `data` and start it again.

## An example
This starts from an empty journal. Type what follows `office>` or `ann>` in that client's terminal. The lines marked `<` are what it gets back.

Ann is offline, and her first order was lost on its way. Meanwhile the office sends her an order, and an offer that has expired by the time she's back. `k1` and `k2` are keys that make it safe to send them again.

    office> LOGIN office-0123456789abcdef
    office< WELCOME
    office> SEND ann k1 OFFER 2001-01-01T06:00:30Z 200 tulips at 0.18
    office< SENT 1
    office> SEND ann k2 ORDER 30 empty buckets
    office< SENT 2

Ann logs in, saying that she'll send number 2 next and expects number 1. Each side then asks for what it missed, and a gap takes the expired offer's place. Her second order is held until the first arrives.

    ann> LOGIN ann-0123456789abcdef 2 1
    ann< WELCOME 3 1
    ann< RESEND 1 1
    ann> RESEND 1 2
    ann< GAP 1 1
    ann< REPEAT 2 ORDER 30 empty buckets
    ann> NEW 2 ORDER 60 lilies
    ann> REPEAT 1 ORDER 400 roses
    ann> HEARTBEAT 3 3
    ann< HEARTBEAT 3 3

The office takes her orders from its queue, and confirms one.

    office> FETCH 30
    office< ITEMS 2
    office< 1 ann 1 ORDER 400 roses
    office< 2 ann 2 ORDER 60 lilies
    office> ACK 2
    office< ACKED 2
    office> SEND ann k3 CONFIRM 1 on the 07:15 truck
    office< SENT 3

It has no lilies, so it declines the other. Both orders stay open, since Ann may not have the answers, and neither can be answered again.

    office> SEND ann k4 DECLINE 2 sold out
    office< SENT 4
    office> SEND ann k5 CONFIRM 2 on the next truck
    office< REFUSED already-answered 4
    office> OPEN ann 0
    office< ORDERS 2
    office< 1 confirmed ORDER 400 roses
    office< 2 declined ORDER 60 lilies
    office> SESSIONS
    office< SESSIONS 2
    office< ann online 0 2 0 0
    office< bo offline 0 0 0 0

Ann gets both answers, and her next heartbeat is her receipt for them.

    ann< NEW 3 CONFIRM 1 on the 07:15 truck
    ann< NEW 4 DECLINE 2 sold out
    ann> HEARTBEAT 3 5
    ann< HEARTBEAT 5 3

That closes her orders, and the trucks can leave.

    office> OPEN ann 0
    office< ORDERS 0

## Operating it

### Settings

| Variable | Meaning |
|-|-|
| WHOLESALERS | A `name:token` pair for each wholesaler, with commas between them. A name may have several tokens, which share its one session and its one line in `SESSIONS` |
| OFFICE_TOKEN | The office's token |
| DATA | The journal's folder, which is `data` by default |
| DATA_THERE | Set it to 1 after the first start, so that the server won't begin an empty journal if that folder is missing |

Make real tokens from 16 random bytes. Every token, the office's too, has to be 16 to 1,024 bytes with no space, or the server exits before it listens or touches its data. The server doesn't encrypt, so on a network that you don't trust, put it behind a TLS tunnel.

### Stopping, and exit codes
Stop the server with SIGTERM. Its clients get `BYE shutdown`.

| Code | Meaning |
|-|-|
| 0 | It was stopped cleanly |
| 1 | It failed for a reason that isn't below, such as a port that's in use |
| 2 | An option or a setting is wrong, or DATA_THERE is 1 and the journal is missing |
| 3 | Another server is using the journal |
| 4 | The journal is damaged in a part that the start needs |

### Disk space
A wholesaler has one session for good. Its numbers never start again, and its journal is never trimmed. There's no disk quota, so one wholesaler can fill the disk, after which logins, messages and `SEND`s get `BYE down`. A limit on file size that's lowered under a running server can stop `ACK` too, until it's lifted.

### Shutting a wholesaler out
To stop a runaway wholesaler, replace its token in WHOLESALERS with a new one that it isn't told, and restart. What it has already sent stays in the journal and the queue. Removing its name shuts it out too, but then its open orders can't be listed or answered until that name has a token again.

### Backups and damage
**Keep backups at all times,** since only a sound copy mends a damaged file. To take one, copy the journal's folder while the server is stopped.

- A restored backup loses all that came after it, and the message numbers and item ids from that time are used again.
- If the journal's end is cut off after a kill, as a bad copy might do, the server starts with only a line in its log. What was cut is lost, even if its wholesaler was told that it was saved.
- If part of a table file in the journal's `store` folder is damaged or can't be read, a line that needs that part gets `BYE down`, after the replies to the lines before it. The log has the trace of a stopped task with the code `damaged_row`, and names the file. Other trade goes on, but a damaged item is never skipped, so a fetch can't get past it, and in time the store stops saving messages. Put back a sound copy of that file while the server is stopped. Until then the server still starts, unless the store needs that part to open or an upgrade does.

### Upgrading
This build opens any earlier build's journal, and one that isn't in the table below needs no upgrade. Take a backup first, since an older build may refuse a journal that this one has opened. Where the first start has work to do, it does that before it listens, and needs room on the disk. If that's cut short, the next start finishes it.

| If the journal is from before | Then |
|-|-|
| announcements were saved | Each session has announced nothing, so only its numbers that have arrived count as used |
| receipts | The first start reads it through, at about 10 seconds for each million messages. An order's first confirmation is its answer, though any later ones are still resent. No answer is received until its wholesaler next logs in |
| `FETCH` took a name | The first start goes through its unacknowledged items, at about 5 seconds for each million |

## The protocol
A line is up to 2,048 bytes of UTF-8, with one space between words, and ends with LF or CR LF. The server discards a line that's cut off before its ending, and a client has to as well, since the start of an order can look like a smaller one. A *message* is one of these, and either side may send any of them:

| Message | Meaning |
|-|-|
| `OFFER expires details` | Stands until an RFC 3339 time |
| `ORDER details` | A firm order |
| `CONFIRM number details` | Confirms the other side's order with that number |
| `DECLINE number details` | Turns down the other side's order with that number |

The details are 1 to 1,000 bytes of text, which the server passes on as they are. A line is malformed if they have a control character, a line or paragraph separator, one of U+10FE80 to U+10FEFF, or a mark that changes the direction of text. Pasted text can hide such a mark, as in U+200E, so a client should remove them before it numbers a message.

### Wholesalers
Each side numbers its messages from 1, up to 10^15. Other lines have no number, so a `RESEND` is answered even while its sender's own messages are missing. A range includes both ends. `out` is the next number that the line's sender will send, and `in` is the lowest that it hasn't received.

| Line | From | Meaning |
|-|-|-|
| `LOGIN token out in` | wholesaler | The first line. It takes over from any earlier connection |
| `WELCOME out in` | server | The answer, followed by a `RESEND` for each range that the server lacks. The wholesaler asks for its own |
| `NEW number message` | either | A message, for the first time |
| `RESEND first last` | either | Asks for a range, which is answered by repeats and gaps |
| `REPEAT number message` | either | A message that may have been sent before. It's ignored if it has already arrived |
| `GAP first last` | either | These numbers were offers that have expired. It also replaces an offer that expires before it's first sent |
| `HEARTBEAT out in` | wholesaler | Compares numbers as a login does. The server answers with its own, and asks again for all that it lacks |
| `LOGOUT` | wholesaler | Ends the connection, once the server has finished its resends. Without it, closing even just the sending side cuts them short |

A wholesaler's number is *used* once it has arrived, or once an accepted login or heartbeat has announced an `out` above it. The session's *first unused number* is one past its highest used one, or 1, and a later `out` can't be lower than that. An announcement is on disk before it's answered. A `NEW` may still fill a number that was announced and hasn't arrived.

No single line may move the first unused number up by more than 1,000,000, whether it's a login, a heartbeat, a message or a gap. A smaller slip can't be told from lost messages, so it's accepted, and its numbers stay used.

**Your heartbeats are receipts.** Once a login or a heartbeat is accepted, the office is told that you have every confirmation and decline below its `in`. So only count a message in `in` once you've safely kept it, and send a heartbeat soon after an answer comes. A lower `in` is still accepted later, and takes no receipt back. A receipt is on disk before its line is answered, except that on a full disk a heartbeat with no new `out` is answered anyway, and its receipt may be dropped until the next one. A line that closes very many orders is answered later, by about a second for each 50,000.

The server can only catch one kind of false receipt. If message n is the first that was numbered while you were `offline`, since your last accepted login, then a login with an `in` above n gets `BYE too-high n` and changes nothing, even after a restart. Log in with an `in` of n at most, and ask for the rest. For any other message that has been numbered, a receipt is just your word. That includes one that was numbered while a dead line still looked open, before your last accepted login, or by an older build.

Every number below the server's `in` is safely on disk, so a wholesaler can forget those messages. The server holds a message that comes early, and asks for the numbers before it. A wholesaler may write about 8 MB without reading. Beyond that, it has to read as it writes.

### The office
The office may have several connections at once, which this page calls *desks*.

| Command | Reply |
|-|-|
| `LOGIN token` | `WELCOME` |
| `SEND wholesaler key message` | `SENT number`, once it's on disk. Give each of a wholesaler's messages its own key, of up to 64 bytes. After a lost reply, send it again with the same key, and it's only numbered once |
| `FETCH seconds` | `ITEMS n`, and then the oldest unacknowledged items, up to 256, as `id wholesaler number message`. If there are none, it waits for up to that long, 60 at most |
| `FETCH seconds wholesaler` | The same, for just that wholesaler's items, however many of the others' are waiting. Another's item doesn't end the wait |
| `ACK id` | `ACKED id`. Every item up to that one that this connection's latest fetch showed leaves the queue, for every desk. Until then an item is shown again, with the same id whichever way it's fetched |
| `OPEN wholesaler after` | `ORDERS n`, and then its open orders with numbers above `after`, lowest first and up to 256, as `number state ORDER details`. `after` is 0 to 10^15, and the state is `unanswered`, `confirmed` or `declined` |
| `SESSIONS` | `SESSIONS n`, and then a line for each name that has a token, in byte order, as `wholesaler connection unanswered unreceived missing held` |
| `LOGOUT` | `BYE logout` |

One connection may use both forms of `FETCH`, and its `ACK` only covers the latest. So a desk can glance at the whole queue, and then fetch and acknowledge Ann's items without taking Bo's. A fetch that gets `ITEMS 0` counts as the latest, and a refused one doesn't. An `ACK` is accepted exactly when that fetch showed its id, even if the item has left the queue since. Any other id, 0 included, gets `REFUSED not-fetched`.

**After you reconnect, fetch again.** A new connection can't repeat an `ACK` whose reply was lost. If that `ACK` never arrived, its items are shown again, so recognize the ones that you've already handled by their ids.

The office's confirmation or decline of an order is its *answer*, and is final. A wholesaler's aren't checked, and answer none of its own orders. An order is *open* from when it's queued until its wholesaler gives a receipt for its answer, whether or not the office has acknowledged it. `OPEN` and `SESSIONS` change nothing, don't wait and don't count as a fetch. In `SESSIONS`:
- `connection` is `online` while the connection of its latest login is open, as far as the server knows, and otherwise `offline`. A dead line can look open until it has been silent for 60 seconds.
- `unanswered` counts its open orders with no answer, and `unreceived` those with one.
- `missing` counts its used numbers that haven't arrived, as a message or in a gap.
- `held` counts its messages that are waiting for a lower number.

A command that gets `REFUSED` has changed nothing. The reasons are `unknown-wholesaler`, `key-reused` (for a different message), `no-such-order` (to confirm or decline), `already-answered n` (by message n, under another key), `not-fetched` (by this connection's latest fetch) and `out-of-numbers`.

### How a connection ends
The server sends `BYE` and a reason. The session's numbers are kept, and the wholesaler may log in again at once.

| Reason | Meaning |
|-|-|
| `too-low n` | A `NEW` had a number that has arrived, or a login or a heartbeat had an `out` below the first unused number, which is n |
| `too-high n` | The wholesaler spoke of a number that the server hasn't sent. n is the server's next number, or at a login, the first that it gave out while the wholesaler was offline |
| `jumped n` | The line would have moved the first unused number, n, up by more than 1,000,000, and has changed nothing. `too-low` and `too-high` come before this, and `too-far-ahead` after it |
| `conflict n` | Repeat n differs from the original, or is an order, confirmation or decline that a gap had skipped |
| `too-far-ahead` | The session has 10,000 early messages or 1,000 holes. Log in again, and fill the holes in order |
| `replaced` | The wholesaler has logged in on another connection |
| `silent` | The client sent nothing for 60 seconds, or took 30 over one line. So keep sending heartbeats during a long resend |
| `down` | The journal couldn't be read or written. The last lines may or may not have been saved |
| `busy` | The port has too many connections, 10,000 resends are waiting, or a public address is guessing tokens |
| `logout`, `denied`, `malformed`, `too-long`, `shutdown` | What they say |

If the server is waiting for a wholesaler to read when that connection is replaced, or when a shutdown's time is up, it resets the connection with no `BYE`, perhaps in the middle of a line.

A public address may try 30 wrong tokens of under 16 bytes, and then one every 2 seconds. Longer tokens are always checked, and so are all tokens from a local or private address, such as a tunnel's. So it's a token's randomness that protects it.

## What's proved
The proofs cover calls that return, and take the store library's word for how its tables work. Three gaps apply to all of them:
- **Lines.** What's proved is what the server decides. Reading and parsing lines is only tested, and so is that a reply says just what was decided: for example, that `ITEMS` lists all that a fetch found, that `WELCOME` and `HEARTBEAT` have the session's numbers, and that a wholesaler's lines have nothing of another's.
- **The disk.** That a change is on disk before it's answered is only tested, and so is recovery from crashes, power failures and bad disks.
- **Older journals.** The rules are proved from an empty journal, and nothing checks them of data that's already on disk. That an upgrade finds all of an older journal's items, orders and answers is only tested. Both forms of `FETCH` rely on that, as do `OPEN`, `SESSIONS` and refusing a second answer.

These hold after every change, including any kind that's added later.
- **History.** A journaled message, a `SEND`'s key, an item's id and an order's answer are never altered or removed.
- **Used numbers.** A session's first unused number never goes back, and nor do the server's `out` and `in`.
- **Once and in order.** Each wholesaler's journaled messages have been queued once and in order, up to the first number that's missing, and nothing else has been queued. The count of the messages that are held beyond that is right.
- **Each wholesaler's items.** Every unacknowledged item is filed under its own wholesaler's name, and no other.
- **Sent messages.** The journal has a message for every number that the server has given out, and for no other.
- **One answer.** The office never gives an order a second answer.
- **Open orders.** A receipt never goes back, so a closed order stays closed. Nor does it cover a number that the server hasn't given out, or one that's remembered as unsent. Beyond that it's the wholesaler's word, and isn't checked against what was delivered.
- **Too high.** An `in` that isn't too high for a session never becomes so.

These hold of what the server decides.
- **Receiving.** Of the messages and gaps that are read together, all count up to the first that's refused, and the rest add nothing. An order, confirmation or decline that's accepted is in the journal as it was sent. A message is refused as too low exactly when its number has arrived and it has no repeat mark. The only other refusals are of a repeat that conflicts, of a jump, and of something early when the session is at a limit. Closing the connection is only tested.
- **Comparing numbers.** A login's or a heartbeat's numbers pass exactly when its `out` is above all its used numbers and doesn't jump, and its `in` isn't above the server's next number or its first unsent one. One that's accepted makes its `out` the first unused number, and raises the receipt to its `in` if that's higher. A login also forgets what was unsent. It changes no other number, and one that's refused changes nothing. No message, gap or `SEND` moves a receipt. A heartbeat isn't answered until it has passed. Its receipt is only dropped if saving fails, and it's only tested that this takes a full disk.
- **Takeovers.** A connection's messages, gaps and heartbeats only change the session while its login is the latest. Ending the connection that was replaced is only tested.
- **Jumps.** No login, heartbeat, message or gap moves the first unused number up by more than 1,000,000. Only a line that would do so is refused as a jump.
- **Missing ranges.** The ranges that the server finds missing hold exactly the numbers that haven't arrived. Where it looks for them, and when it asks, are only tested.
- **Resending.** A resend accounts for each number that was asked for, once and in order, marks its messages as repeats, and comes before anything new. New messages follow one another with no number left out or used again, and none goes out while it's remembered as unsent. A gap covers only expired offers, and never an order, a confirmation or a decline. Each message is the one journaled under its number, and isn't an expired offer. It's only tested that a connection starts from the number in its `WELCOME`, acts on each `RESEND`, goes on until all is sent, and judges offers by the current time.
- **The office's messages.** A `SEND` with a new key takes the session's next number, unless the numbers have run out, or it answers an order that isn't queued or already has an answer. `already-answered` gives that answer's number. A `SEND` with a used key changes nothing, and gets the earlier number if its message is the same. The first that's numbered while its wholesaler is offline is remembered as unsent. Telling who's offline is only tested.
- **Fetching.** A fetch finds the oldest unacknowledged items, either everyone's or just the named wholesaler's, up to 256, in order and with none left out. Each has its own wholesaler's message, and the same id either way. Waiting for items is only tested.
- **Acknowledging.** Only an `ACK` takes items from the queue. It's accepted exactly when its connection's latest fetch found its id. It then takes every item up to that id that the fetch found, and no other, whatever has been queued or acknowledged since.
- **Listing orders.** `OPEN` finds just the queued orders above its number whose answers haven't been received, lowest first, up to 256 and with none left out. Each has the details that were sent, and the state that its first answer gives it. The counts in `SESSIONS` are only tested, against a model, and so is who's online.
- **Keeping wholesalers apart.** A wholesaler's connection only acts under the name that its token was found to have, and never changes another's session or journal. Its logins, heartbeats, messages, gaps and resends are decided alike, whatever the others have traded. Only a connection that has logged in as the office can fetch, acknowledge, `SEND`, or list orders or sessions. Checking a token is only tested, and so is that a wholesaler's token doesn't work at the office's port. How long an answer takes isn't hidden, and nor is a full disk or port.

The store also checks every change as it runs, and saves nothing if a session's numbers or the acknowledgments would go back, or if a message would be queued twice, out of turn or not at all.

The compiler checks that each change runs in a task of its own, so that an unreadable row stops only that change. What the client is then told is only tested, with bits flipped all through a table file.

A resend, a fetch or an `OPEN` panics, and ends its connection, if a message is missing from the journal. The rules above say that none is, but no single proof rules those panics out.

The rest is only tested: timeouts, refusing an unknown wholesaler, refusing a bad token at the start, the limit on wrong tokens, and acknowledging on a full disk.

Three scripts try the built server. test/run.stet gives it a full buffer, large resends in both directions, 200 wholesalers at once, resends that are abandoned, and more connections than it has room for. test/damage.stet damages a table file. test/speed.stet times `OPEN` and `SESSIONS` with 50,000 closed orders, and both forms of `FETCH` beside 100,000 of another desk's items.

To check all of this, run `stet prove --thorough` and then `stet test --thorough --scripts`. AGENTS.md has a map of the code, and NOTES.md has the rules that must always hold.
