# Notes

## Open questions about the spec
- **Does writing the same bytes again change them?** Here it does, and so does changing them and
  changing them back, since old contents aren't kept. Clearing a hole changes nothing.
- **Are written zeros occupied?** Here they are, as in a sparse file on a disk. Only clearing or
  cutting them off makes a hole.
- **What does a change of length conflict with?** Here shrinking changes every byte that it cuts
  off, even in a hole, so a late write to one of those is refused. Growing changes no bytes, so two
  writes past the end both succeed. The length is one more thing that a batch can read or set, and
  a writer who relied on where the file ends has to say so with `reads_length`.
- **May a very old revision be refused without a real conflict?** The spec says no, but a history
  that's never trimmed would grow without using any quota. Here a revision gets 410 `too_old`, and not
  a conflict, but only once the changes since it make up more than 300,000 pieces. A change in the
  middle of an earlier one adds two pieces, so that can take as few as 150,001 changes, even if they
  all join into one range. The alternative is to keep it all, and charge for it.
- **Who shares a file, and who pays?** Here its owner names its readers and writers, and the owner's
  quota pays for it, whoever writes. So by seeing which batches get `over_quota`, a writer can work
  out the owner's total usage, which includes files that aren't shared with that writer. Twenty
  batches find it to the byte if under 1 MB is free. A separate allowance for each file would hide it.
- **Should anyone be able to join, and to share with anyone?** Here they can. Each new account has a
  whole quota, so quotas don't protect the disk from someone who joins many times. A stranger can
  also put a file with a familiar name in a member's list, which doesn't show its owner, and read
  what's written to it by mistake. The alternatives are invitations, and asking before sharing.
- **Must every clear work on a full disk?** Here a large scattered one may not (see below). Its
  blocks could be dropped in the same change, but other writers would wait longer for every clear.

## Rules that must always hold
1. I read back what was last written. Anything else is zeros, even after the file shrinks and grows.
2. Nobody's edit is lost to a stale one: a batch is refused if anything that it read or would write
   has changed since its revision.
3. My batch isn't called a conflict because of bytes that it didn't read or touch.
4. A batch happens whole or not at all, and once it's acknowledged it survives a crash.
5. I'm charged for exactly the occupied bytes of my files, and never for a hole.
6. The stretches and the changed ranges that I'm told of are exact, and one download never mixes two
   revisions.
7. Only those whom I've shared a file with can read it, and only its writers can change it.

## Other rules
- Every accepted batch makes a new revision, even if it changes nothing.
- A batch that ends at the length it began with hasn't changed the length.
- Clearing past the end of a file doesn't make it longer.
- The quota and the limit on stretches apply to a batch's result, and not to each of its edits.
- Someone who is over a lowered quota can still send any batch that doesn't raise their usage.
- Cleared and deleted bytes stop counting at once. Their disk space comes back a little later. While
  any is waiting, each accepted batch gives some back before it's answered, in proportion to its own
  size, so that writers can't fill the disk with what they've cleared.
- When the server's disk is full, a batch gets 507 unless it frees bytes and writes none. It may get
  507 even then if it clears more than ten or so separate ranges, since recording them takes room.
  Shrinking or deleting a file and removing a member still work, while the store's reserve lasts.
- Anyone may join, accounts can't be closed, and a file keeps its owner and its name. Names needn't
  be unique.
- A member's name can't be an email address, which here is any name with an @ after its first
  character. Nothing confirms addresses, so no file could be shared with one.
- Sharing needs no consent, and tells the owner whether a member's name exists.
