# Notes

## Open questions
- **Should records survive a restart?** SPEC.md describes a broker and says nothing of saving, so they're kept in memory, and whoever owns the stories publishes them again after a restart.
- **What does the size limit measure?** SPEC.md gives no unit or number. Here it's the number of JSON values in a result, at most 1,000. Each published value has a limit in bytes, so that bounds a result's bytes too.
- **Who may do what?** SPEC.md tells editors from subscribers, but not how. Here an editor needs a token, and anyone who can connect may read any record. So don't publish a story that's still secret.

## Rules that must always hold
1. If I apply my updates in order, I have what evaluating my shape afresh would give.
2. Once a link has moved, edits to its old target don't reach me through it, and edits to its new target do.
3. I'm only sent paths that changed, and nothing when my result is the same.
4. My result never outgrows the size limit. A shape that could is refused before it starts, and no other is refused for its size.
5. Components that ask for the same shape share one evaluation, and none is disturbed when another leaves or stalls.
6. Only an editor changes a record, and a publish happens whole or not at all.
