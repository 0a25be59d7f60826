# Notes

## Open question
- How should a snapshot be deleted if it's past the limit in README.md, and was already that finely
  divided when it was taken? That takes over 20 million scattered edits under an earlier snapshot,
  and then clearing or rewriting them all under this one. README.md's steps can't join its places up,
  and the store gives one change a minute, so today only deleting the file frees it. Either taking
  such a snapshot could be refused, or a deletion could free its bytes a little at a time.

## Rules that must always hold
1. I read back what was last written. Anything else is zeros, even after the file shrinks and grows.
2. Nobody's edit is lost to a stale one: a batch is refused if anything that it read or would write
   has changed since its revision.
3. My batch isn't called a conflict because of bytes that it didn't read or touch.
4. A batch happens whole or not at all, and once it's acknowledged it survives a crash.
5. I'm charged once for each written byte that a file of mine or its snapshots still have, and never
   for a hole.
6. The stretches and the changed ranges that I'm told of are exact, and one download never mixes two
   revisions.
7. Only those whom I've shared a file with can read it or its snapshots, and only its writers can
   change it, or take and restore snapshots. A writer can delete only the snapshots that they took.
8. While a join code is set, nobody gets an account without it.
9. The owner that I'm shown is the member who created the file, and I learn nothing of files that
   aren't shared with me. The one exception is their total size, which a writer can work out (below).
10. A snapshot reads exactly as the file did when it was taken, whatever happens to the file or its
    other snapshots.
11. A restore never loses an edit made since its base, and the changes that it reports are exact.
12. I'm never charged for a block that a sparse write skips.
13. A write without `sparse` stores every byte, zeros included.
14. A request with a parameter that the server doesn't take changes nothing.
15. When README.md's upload or backup script succeeds, my copy is whole and current, and a failed
    backup never costs me the last good one.
16. Others' edits never stop me from downloading a snapshot.

## Other rules
- Writing the same bytes again changes them, and so does changing them and changing them back.
  Clearing a hole changes nothing.
- Written zeros are occupied, unless a sparse write skips them. It skips each block of 4,096 bytes,
  at a multiple of 4,096 in the file, that lies wholly within it and for which it has only zeros.
- Skipping a block is the same as clearing it, except that the file still grows to the write's end.
  So just the bytes that it had show up as changed, a sparse write conflicts with a change anywhere
  in its range, and old bytes that a snapshot has are still charged for, as `kept`.
- Shrinking changes every byte that it cuts off, holes too, and growing changes none. So two writes
  past the end both succeed, and a writer who relied on where the file ends has to send
  `reads_length`.
- A base that has been forgotten gets 410 `too_old`, even with no real conflict. That takes more than
  150,000 changed ranges since the base, though they may all join into one.
- A file's owner pays for it, whoever writes. So by seeing which batches get `over_quota`, a writer
  can work out the owner's total usage, which includes files that aren't shared with that writer.
- Every accepted batch makes a new revision, even if it changes nothing.
- A batch that ends at the length it began with hasn't changed the length.
- Clearing past the end of a file doesn't make it longer.
- The quota and the limit on stretches apply to a batch's result, and not to each of its edits.
- There's no limit on how finely edits under a snapshot may divide a file.
- Someone who is over a lowered quota can still send any batch that doesn't raise their usage.
- Cleared and deleted bytes stop counting at once. Their disk space comes back a little later. While
  any is waiting, each accepted batch gives some back before it's answered, in proportion to its own
  size, so that writers can't fill the disk with what they've cleared.
- When the server's disk is full, a batch gets 507 unless it clears bytes and writes none. It may get
  507 even then if it clears more than ten or so separate ranges, since recording them takes room.
  Shrinking or deleting a file and removing a member still work, while the store's reserve lasts.
  A sparse write that skips all of its bytes counts as a clear.
- On a full disk, taking a snapshot gets 507, and so does a restore that frees nothing. Any other
  restore, or deleting a snapshot, is treated as a clear: it may get 507 if it has many separate
  ranges to record.
- A restore changes a byte unless the file has the very one that the snapshot kept. The same value,
  written again, is another byte.
- A query parameter that the route doesn't take is refused after 401, and before the body, a join's
  code or the file is looked at. The reply has neither its name nor its value. `/healthz` ignores
  its query.
- A caller's role is checked before a snapshot's name is looked up, and that before a restore's base.
  A name that's in use gets `taken` even if the file has 50 snapshots.
- A snapshot stays when its taker is removed or made a reader. Only the owner can delete it then.
- A download of a snapshot that's deleted is cut short, even if another has taken its name.
- When `JOIN_CODE` is set, a join whose `code` isn't exactly that text gets 403 `bad_code`, before
  its name or password is looked at. When it isn't set, anyone may join, and a `code` is ignored.
- A `JOIN_CODE` of fewer than 16 bytes, even an empty one, stops the server before it opens its data.
- A code, right or wrong, never appears in a reply, the log or the data folder.
- A file's details name its `owner`, spelled as in its list of members. Two members' names can look
  alike, as when one has a Cyrillic letter.
- Accounts can't be closed, and a file keeps its owner and its name. Files' names needn't be unique.
- A member's name can't be an email address, which here is any name with an @ after its first
  character. Nothing confirms addresses, so no file could be shared with one.
- Sharing needs no consent, and tells the owner whether a member's name exists.
