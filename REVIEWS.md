# Reviews
Bugs 1 to 5 have since been fixed, under the ticket "Five faults when memory is short".

## 2027-01-09, at fb03150
Three bugs, all on a broker that's short of memory. No result or patch was ever wrong. Everything was run against the built program, on Linux over loopback. `Client`, `Crowd` and `fill_memory` are those of test/harness.py.

### Bugs, worst first
**1. One stalled subscriber stops the newsroom from publishing.**
- Input, with `STET_MEMORY=64M`:
  1. Publish `s0` to `s1799`, each with a `body` of 15,000 letters (27 MB in all). Give each of `f0` to `f3` a list `all` of 450 of them.
  2. One client sends `subscribe xK fK { all[450] { body } }` for K from 0 to 3, reads the four snapshots, and then reads no more.
  3. The editor publishes a different body of the same length for each story in turn.
- Right answer: `ok` for each. The records don't grow, and before that client came, four such rounds all got `ok`. README.md says that a stalled client holds up nobody, and that a slow one has a minute "while there's enough" memory. By rule 5, no component is disturbed when another stalls. NOTES.md does let a client take the memory, but by 240 connections with 256 subscriptions each.
- What it did: after 400 to 800 stories, `error full the broker is short of memory` for 61 seconds, in both runs. `publish s1 {"title":"Fix"}` and a newcomer's `subscribe a s1 {title}` got that too. A `delete` got `ok`.
- If the client goes on reading at 16 KiB a second, far below keeping up, it isn't cut off, and publishes were still being refused when I stopped after four minutes.
- At `256M`, with 8,100 stories in 18 lists, one stalled client also cost 61 seconds. At `64M`, with two or three lists, the refusals lasted about a second.

**2. A page that keeps up is reset when others stall.**
- Input, with `STET_MEMORY=64M`:
  1. Publish `story` with a `body` and a `b2` of 15,000 letters each, and `other` with a list `all` of 499 links to it.
  2. Seven pages with default sockets each send `get other { all[499] { body } }` five times, and read the replies at full speed, 4 MB to a call. The system grows their receive buffers to 1 to 3 MB. Then each subscribes to `list { all[330] { body b2 } }`.
  3. Call `fill_memory`, delete `r0` to `r59`, and give `list` 330 links to `story`. The pages read the 10 MB update steadily, 16 KB to a call, at 270, 300, 400, 512, 768, 1,024 and 2,048 KiB a second.
  4. Meanwhile, twice a second, a new `Crowd(100)` sends that `get` and never reads. Each crowd leaves after about 8 seconds.
- Right answer: all seven get the whole update, by rule 8. README.md says that a client keeps up at 256 KiB a second, and then gets all of its updates.
- What it did: the pages at 270 and 300 KiB a second were reset partway through the line, in three runs of three, though neither was ever short of its pace. With `SO_RCVBUF` set to 4 MB, so was the page at 400 in every run, and those at 512 and 1,024 in two of three.
- Nobody was reset without the crowd, or when the pages' buffers had stayed under 1 MB. But see the next bug, which has resets with no stalled client.

**3. When many pages all keep up, some are reset and others wait up to 19 seconds.**
- Input, with `STET_MEMORY=64M`:
  1. Publish `story` with a `body` of 15,000 letters, and `front` with a `lead` that links to it.
  2. One page subscribes to `front { lead { @id } }`, and 480 to `list { all[499] { body } }`, all with default sockets.
  3. Call `fill_memory`, delete `r0` to `r59`, and give `list` 499 links to `story`. Each of the 480 reads its update at 350 KiB a second, from its first byte on.
  4. Two seconds later, send `delete front`.
- Right answer: nobody has fallen behind, so all get their updates. README.md allows a wait of "a few seconds for others to be cut off".
- What it did, in three runs: 48, 2 and 11 pages were reset. In the last two runs I measured them, and none was ever more than 24 KiB short of its pace. The last page's update began after 8, 19 and 18 seconds. The `delete` got `ok` at once, but the small page heard of it after 5.5, 12 and 0 seconds.

### For the owner to decide
These are as README.md or NOTES.md says, or follow from it, but could hurt a user. I saw each of them.
- **With `keep`, an insert can get `ok` and lose its story.** On `a, b, c`, `{"insert":"x","after":"c","keep":3}` changes nothing, and `{"insert":"a","after":"c","keep":2}` leaves `b, c`.
- **A story meant for the bottom can become the lead.** On `a, b, c`, `{"insert":"x","before":"c","keep":3}` gives `x, a, b`, where the ticket gives `a, b, x`. That's the open question in NOTES.md. A mistyped neighbor also puts a story on top, with `ok`.
- **Resending an insert undoes a colleague's removal** that came between.
- **A deleted story's id still shows** in every list that links to it, to anyone who selects `@id`.
- **A stranger needs no token** to read any record, to take all of the room for shapes (17 subscriptions on one connection at `64M`), or to take every connection, so that an editor gets `bye full`.
- **After a restart, pages get nulls** until the records are published again, and can't tell that from a takedown.
- **A very slow reader counts as reading nothing.** One that read a large snapshot steadily at 2 KiB a second was reset after a minute, with memory to spare. One at 10 KiB a second wasn't. That's the server library's rule.

### What else I tried, and found right
- 120,000 random publishes and deletes, with every kind of edit, against a model of my own. The shapes were nested lists with and without `@id`, over cycles and repeated links, for a page that read often and one that read seldom.
- About 80 odd requests: escapes, lone surrogates, duplicate keys, odd numbers, bad UTF-8, and the edges of the limits on values, shapes, nesting and lines.
- A `delete` cut short by a disconnection, a stranger's `delete`, wrong tokens, the timeouts, a shutdown and a restart.
- Removals while up to 1,900 clients stall partway through a long request.
- Filling brokers of 16 to 200 MB with tiny records, and inserting into all 256 lists of the largest record on a nearly full one.
- Speed: 66,000 distinct shapes, 8,000 pages on one list, and a burst of 80 publishes that each move every shape. One such publish took about 0.2 seconds, and others were served between them.

## 2027-01-09, at 97cc954
A second look at the same code, where the review above didn't look: long runs, what follows a full broker, and editors who race or subscribe. Two more bugs, both when memory is short, and no wrong result or patch. The three above are still open. Everything was run against the built program, as above.

### Bugs, worst first
**4. A broker that has filled up stays full after most of its records are deleted.**
- Input, with `STET_MEMORY=64M`, one editor and no subscribers:
  1. For N from 0 up, send `publish sN {"title":"Headline number N of the day","author":{"link":"ann"}}`, until one gets `error full`. About 113,900 fit.
  2. Send `delete sN` for each N that isn't a multiple of 10. All get `ok`, and `stats` shows about 11,400 records.
  3. Send `publish s0 {"title":"Fix"}`, and the publish of `s1` again. On a new connection, send `subscribe a s0 { title }`.
- Right answer: `ok`, `ok` and a snapshot, since the broker holds a tenth of what fitted. NOTES.md says that deleting a record frees all but about 120 bytes, and that another record can use those. README.md lets removals through on a full broker, and they're an editor's only way to make room.
- What it did: all three got `error full the broker is short of memory`, in three runs of three, and at `256M` and `1G` too. So no story can be published or corrected, and no page can subscribe. In the run that I followed, it was the same four minutes later, after the editor had reconnected, and with only every 100th record left. It recovered with every 1,000th left.
- It depends on which records go. Deleting just the oldest tenth made room at once, and so did deleting them all. Deleting a random half made room for nothing.
- It happens to longer stories too. I gave each a `body`, filled the broker, and deleted every other one:
  - With 300 or 1,000 letters, all three requests were refused.
  - With 3,000, all three were refused in two runs of three, one of them two minutes later, and the subscription in the third. All three were refused at `256M`, and none at `1G`.
  - With 5,000, 8,000 or 15,000, none was.
- A broker that never filled up loses room too. After publishing 100,000 headlines and deleting nine in ten as in step 2, it took 253 stories of 15,000 letters. After deleting the oldest nine tenths instead, it took 1,905.

**5. An editor who also subscribes can wait 17 seconds for a small removal.** The crowd is that of bug 3, but there the `delete` got `ok` at once.
- Input, with `STET_MEMORY=64M`:
  1. Publish `story` with a `body` of 15,000 letters, `a0` to `a59` and `b0` to `b59` with `{"t":1}`, and `front` with a list `l` of `a0` to `a59`.
  2. Two editors sign in. One sends `subscribe p front { l[60] { t } }`, as one connection does both in README.md's session. 480 pages subscribe to `list { all[499] { body } }`.
  3. The other editor calls `fill_memory`, deletes `r0` to `r59`, and gives `list` 499 links to `story`. Each page reads its update at 350 KiB a second, from its first byte on.
  4. Twice a second, the editor with no subscription deletes the next `b`, and then the one who subscribed deletes the next `a`, reading all that it's sent.
- Right answer: each gets `ok` promptly. README.md says that removals come first on a crowded broker, and that a signed-in editor's gets `ok` "usually at once. A large one may wait a second or two". These remove one field.
- What it did: in three runs, one of the subscribed editor's first three deletes took 16.9, 8.4 and 13.5 seconds. None of the other editor's took a tenth of a second. When the 480 stalled instead of reading, the longest wait was 0.2 seconds.

### What else I tried, and found right
- Long runs at `32M`: a feed of 1.4 million stories with `keep` and the oldest deleted, 12 million subscriptions opened and closed, and 160,000 connections that ended in a reset. The room for records fell by under 4%, and then held.
- Six editors racing for a minute, with every kind of list edit and deletes, while pages came and went. In 132,000 checks, a `sync` on another connection followed the update for a publish that had got `ok`. Shapes on one connection agreed with each other, and ended equal to a `get`.
- A page that's always behind on updates still has its requests read, up to 250 KB long. Updates don't stretch the 30 seconds for a half-sent request.
- First lines that look like HTTP, such as `get /front { title }`, and line breaks in what an error might echo. Lines at 1 KiB and 256 KiB, with either ending.
- 3,000 pipelined publishes before a line that closes the connection, and 24 MB of results for a client that has closed its sending side. No reply was lost.
- Empty, repeated and malformed `EDITOR_TOKENS`, which stop it from starting.
- Speed, with memory to spare: 2,000 pages with 256 subscriptions each all left in 2 seconds. Moving a link in 200 of the deepest shapes, with the longest ids and names, took under half a second. Four shuffles of a list of 499 took 3.4 seconds in all, with 6,000 subscriptions to it.
