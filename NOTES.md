# Notes

## Rules that must always hold
1. I read back what was last written. Anything else is zeros, even after the file shrinks and grows.
2. Nobody's edit is lost to a stale one. A batch is refused if anything that it read or would write
   has changed since its base, and a restore is refused if anything at all has.
3. My batch isn't called a conflict because of bytes that it didn't read or touch.
4. A batch happens whole or not at all, and once it's acknowledged it survives a crash.
5. I'm charged once for each written byte, zeros included, that a file of mine or its snapshots still
   have. I'm never charged for a hole, or for a block that a sparse write skips.
6. The stretches and the changed ranges that I'm told of are exact, after a batch or a restore, and
   one download never mixes two revisions.
7. Only those whom I've shared a file with can read it or its snapshots, and only its writers can
   change it, or take and restore snapshots. A writer can delete only the snapshots that they took.
   Nobody learns anything of my other files, except that a writer can work out their total size.
8. While a join code is set, nobody gets an account without it.
9. The owner that I'm shown is the member who created the file.
10. A snapshot reads exactly as the file did when it was taken, whatever happens to the file or its
    other snapshots, and others' edits never stop me from downloading it.
11. A request with a parameter that the server doesn't take changes nothing.
12. When README.md's upload or backup script succeeds, my copy is whole and current, and a failed
    backup never costs me the last good one.

## Other rules
These are the ones that neither SPEC.md nor README.md gives.

### What counts as a change
- Every accepted batch makes a new revision, even if it changes nothing.
- Writing the same bytes again changes them, and so does changing them and changing them back. So a
  restore changes a byte unless the file has the very one that the snapshot kept.
- Clearing a hole changes nothing, and clearing past the end of a file doesn't make it longer.
- Shrinking changes every byte that it cuts off, holes too, and growing changes none. So two writes
  past the end both succeed, and a writer who relied on where the file ends has to send
  `reads_length`.
- A batch that ends at the length it began with hasn't changed the length.

### Quota and disk space
- The quota and the limit on stretches apply to a batch's result, and not to each of its edits.
- Someone who is over a lowered quota can still send any batch that doesn't raise their usage.
- While any disk space is waiting to be swept, each accepted batch gives some back before it's
  answered, in proportion to its own size, so that writers can't fill the disk with what they've
  cleared.
- When the server's disk is full, a batch gets 507 unless it clears or cuts off occupied bytes, and
  writes none. So a shrink that cuts off only holes gets 507. A sparse write that skips all of its
  bytes counts as a clear.
- On a full disk, deleting a file and removing a member still work, as clearing does, while the
  store's reserve lasts. Making a writer a reader gets 507.
- On a full disk, taking a snapshot gets 507, and so does a restore that frees nothing. Any other
  restore, or deleting a snapshot, is treated as a clear. A clear may get 507 too if it has more
  than ten or so separate ranges, since recording them takes room.

### The order of refusals
- A query parameter that the route doesn't take is refused after 401, and before the body, a join's
  code or the file is looked at. The reply has neither its name nor its value. `/healthz` ignores
  its query.
- A join's code is checked before its name or password is looked at.
- A caller's role is checked before a snapshot's name is looked up, and that before a restore's base.
  A name that's in use gets `taken` even if the file has 50 snapshots.

### Snapshots
- A snapshot stays when its taker is removed or made a reader. Only the owner can delete it then.
- A download of a snapshot that's deleted is cut short, even if another has taken its name.

### Members and names
- A join's `code` is ignored when `JOIN_CODE` isn't set. A code, right or wrong, never appears in a
  reply, the log or the data folder.
- A `JOIN_CODE` that's too short stops the server before it opens its data.
- A file's `owner` is spelled as in its list of members. Two members' names can look alike, as when
  one has a Cyrillic letter.
- Accounts can't be closed, and a file keeps its owner and its name. Files' names needn't be unique.
- A name counts as an email address if it has an @ after its first character. Nothing confirms
  addresses, so no file could be shared with one.
- Sharing needs no consent, and tells the owner whether a member's name exists.
