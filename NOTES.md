# Notes

## Rules that must always hold
1. If I apply my updates in order, I have what evaluating my shape afresh would give, and no list passes its count even partway through a patch.
2. Once a link has moved, edits to its old target don't reach me through it, and edits to its new target do.
3. I'm only sent paths that changed, and nothing when my result is the same.
4. My result never outgrows the size limit. A shape that could is refused before it starts, and no other is refused for its size.
5. Components that ask for the same shape share one evaluation.
6. Only an editor changes a record, and a publish happens whole or not at all.
7. However many clients stall, a signed-in editor's removal gets `ok` the first time, even if it brings another story into view.
8. I'm not disturbed when another component leaves or stalls: if I keep up, I'm never cut off, whether others stall or keep up too, and I'm told of that removal. A small update doesn't wait behind other pages' large ones. README.md gives the limit under [Keeping up](README.md#keeping-up).
9. In a list with `@id`, a story that stays in view is never sent again. I'm sent only its moves, and what changed in it. README.md gives the limit, a list without `@id` around it that's replaced whole, under [Updates that follow stories](README.md#updates-that-follow-stories).
10. However editors race, an insert or a remove never reorders the other links, or loses any but those that `keep` drops. Sending it, or any other publish, twice in a row is the same as once.
11. When both stories are in the list after my insert, mine is right beside the one that I named, on the side that I asked for, whatever other editors did since I last looked.
12. Deleting records gives me their room back, whichever ones I delete. README.md gives the limit under [Room from deleted records](README.md#room-from-deleted-records).
13. My publish is never refused because some client has fallen behind. README.md gives the limit under [Room that clients hold](README.md#room-that-clients-hold).

## Other rules
### Records and shapes
- A record is only its fields. A link to one that was deleted or never published gives an object of nulls, which fills in when it's published.
- Links may form cycles, and a list may link to a record twice. A shape only goes as deep as it's written.
- An object's members are sorted by name, whatever order the shape gave. Shapes that differ only in that order, or in spaces and commas, are identical.
- A shape can't select one field twice in the same braces, have empty braces, or ask for a list of 0. `@id` is a word like any other name, so it can't be selected twice either, and `title@id` is malformed.
- Numbers are passed on as they were written, so changing `1` to `1.0` is a change.
- Updates that are due together show the records at one moment.

### Publishing
- An insert at or past its `keep` takes the old links to that id out, and then drops the new one too. So does one after the last link that `keep` leaves.
- If several fields of a publish would be refused for what the record holds, the first of them gives the error.
- A publish that gets no reply may or may not have happened. By rule 10 it's safe to send again, if no other publish came between.

### Connections
- A request may end in a carriage return and a line feed. The broker's lines end in a line feed alone.
- An editor or a subscriber may be silent indefinitely, and anyone else for a minute. A request has 30 seconds to arrive.
- A very slow reader counts as reading nothing: at 2 KiB a second it can be reset after a minute, even with memory to spare.
- Closing the sending side of a connection ends its subscriptions. A blank line isn't a command, so it closes the connection.
- When a connection ends, its shapes close one at a time. If there's no memory even for that, they keep their room until there is.
- A broker that has as many shapes as it can hold still accepts a subscription to one that's already open.
- There's no quota for each address, and no token for subscribers, since the port is on a private network. So for as long as it stays connected, one client can:
  - take all of the room for new shapes, with ten connections, or with one under a limit of 200 MB
  - take every connection, so that no editor can sign in (512 of them at 64 MB, or about 235 more once it's full)
  - take the memory, so that publishes are refused (240 connections with 256 subscriptions each at 64 MB, or 900 at 256 MB)

### Memory
- The broker is full when the records, shapes and connections together take 70% of the limit, less 2,500 bytes for each value that the open shapes could hold. That's kept free for a publish that changes all of them, and is at most about a quarter of the limit. So with as many shapes as it can hold, a broker under 2 GB has room for about 40% fewer records.
- On the strength of deleted records' gaps, or of what slow clients hold, anything may go 1% of the limit past that 70%, and a publish whose values fit the gaps 2%. Tidying begins when a request is refused even so, and the gaps have grown by 1% of the limit since it last began. It isn't counted in `evaluations`.
- On a full broker, a request that's malformed, reuses a name or needs an editor gets that error, and not `full`. One that's only wrong for what the record holds, such as an insert into a string, gets `full`, and so does a subscription to a shape that's already open.
- While a request waits for room, its connection is still sent updates, but its later requests wait too. A subscription stops waiting, and gets `full`, if the broker is crowded.
- The broker is crowded when all memory in use takes 75% of the limit, less 1,250 bytes for each value that the open shapes could hold. That only counts while some output is waiting, or the connections hold 1% of the limit more than they did when something was last added. It's also crowded while a publish waits for room and the output that's waiting takes over 1% of the limit.
- Large updates wait their turn from 77% of the limit, though about 1% is always given to sending them. Small updates and requests wait from 80%, except an editor's. Neither wait lasts more than 5 seconds after any output last waited.
- A removal that runs out of memory is tried again twice a second, and the broker is crowded until it's done. If it still fails 5 seconds after any output last waited, its connection is reset.
- Clients that have fallen behind are found by what the system says they haven't acknowledged. Where it doesn't say, as gVisor may not, none is cut off early.
- On a small broker that's short of memory, a request with tens of thousands of fields or links may end in a reset instead of a refusal. It changes nothing.
