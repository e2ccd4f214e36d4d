# Notes

## Open questions
- **Should records survive a restart?** SPEC.md describes a broker and says nothing of saving, so they're kept in memory, and whoever owns the stories publishes them again after a restart.
- **What does the size limit measure?** SPEC.md gives no unit or number. Here it's the number of JSON values in a result, at most 1,000. Each published value has a limit in bytes, so that bounds a result's bytes too.
- **Should open shapes take memory from records?** A removal has to go through even when memory is short, and it can touch every shape, so memory is kept free for them. With as many shapes as it can hold, a broker under 2 GB has room for about 40% fewer records.
- **Who may do what?** SPEC.md tells editors from subscribers, but not how. Here an editor needs a token, and anyone who can connect may read any record. So don't publish a story that's still secret.
- **Should one client's share of the broker be limited?** Quotas are for each connection, and anyone may open many. A limit for each address would also refuse a busy page server, so there's none, and subscribers need no token. For as long as it stays connected, a stranger can:
  - take all of the room for new shapes, with ten connections, or with one under a limit of 200 MB
  - take every connection, so that no editor can sign in (512 of them at 64 MB)
  - take the memory, so that publishes are refused (240 connections with 256 subscriptions each at 64 MB, or 900 at 256 MB)
- **Should reading be refused when memory is short?** It goes on, and each client that stops partway through a large reply holds about 60 KB, or more for a wide shape or many updates. On a full broker, enough of them use up what's kept for a removal (200 at 64 MB, or 800 at 256 MB). The removal of a link that many large shapes follow then ends in a reset, and has to be sent again once they've gone. Keeping memory for them all would leave little for records.

## Rules that must always hold
1. If I apply my updates in order, I have what evaluating my shape afresh would give.
2. Once a link has moved, edits to its old target don't reach me through it, and edits to its new target do.
3. I'm only sent paths that changed, and nothing when my result is the same.
4. My result never outgrows the size limit. A shape that could is refused before it starts, and no other is refused for its size.
5. Components that ask for the same shape share one evaluation, and none is disturbed when another leaves or stalls.
6. Only an editor changes a record, and a publish happens whole or not at all.

## Other rules
- A record is only its fields. A link to one that was deleted or never published gives an object of nulls, which fills in when it's published.
- Links may form cycles, and a list may link to a record twice. A shape only goes as deep as it's written.
- An object's members are sorted by name, whatever order the shape gave. Shapes that differ only in that order, or in spaces and commas, are identical.
- A shape can't select one field twice in the same braces, have empty braces, or ask for a list of 0.
- A list that grows or shrinks is replaced whole. Otherwise it's compared position by position, so a link that moves to a look-alike record sends nothing.
- Numbers are passed on as they were written, so changing `1` to `1.0` is a change.
- Updates that are due together go out in the order of subscribing, and show the records at one moment.
- A full broker still accepts a subscription to a shape that's already open. When it's short of memory it refuses all new subscriptions, and publishes that set a value, but not removals. A request that's malformed, reuses a name or needs an editor still gets that error, and not `full`.
- Memory counts as short when the records, shapes and connections together take 70% of the limit, less 2,500 bytes for each value that the open shapes could hold. That's kept free for a publish that changes all of them, and is at most about a quarter of the limit.
- On a small broker that's short of memory, a request with tens of thousands of fields or links may end in a reset instead of a refusal. It changes nothing.
- Deleting a record frees all but about 120 bytes, which only another record can use.
- When a connection ends, its shapes close one at a time. If there's no memory even for that, they keep their room until there is.
- An editor or a subscriber may be silent indefinitely, and anyone else for a minute. A request has 30 seconds to arrive, and a client that reads nothing for a minute while output waits is dropped.
- Closing the sending side of a connection ends its subscriptions. A blank line isn't a command, so it closes the connection.
- A publish that gets no reply may or may not have happened, though never in part. Sending it again sets the same values.
