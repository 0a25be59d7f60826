# Notes

## Open questions about the spec
- **Does writing the same bytes again change them?** Here it does, and so does changing them and
  changing them back, since old contents aren't kept. Clearing a hole changes nothing.
- **Are written zeros occupied?** Here they are, as in a sparse file on a disk. Only clearing or
  cutting them off makes a hole.
- **What does a change of length conflict with?** Here shrinking changes every byte that it cuts
  off, even in a hole, so a late write can't undo it unawares. Growing changes no bytes, so two
  writes past the end both succeed. The length counts as one more thing that a batch can read or set.
- **May a very old revision be refused without a real conflict?** The spec says no, but a history
  that's never trimmed would grow without using any quota. Here a revision gets 410 `too_old`, and not
  a conflict, but only after more than 300,000 separate ranges have changed since.
- **Who shares a file, and who pays?** Here its owner names its readers and writers, and the owner's
  quota pays for it, whoever writes.

## Rules that must always hold
1. I read back what was last written. Anything else is zeros, even after the file shrinks and grows.
2. Nobody's edit is lost to a stale one: a batch is refused if anything that it read or would write
   has changed since its revision.
3. My batch isn't called a conflict because of bytes that it didn't read or touch.
4. A batch happens whole or not at all, and once it's acknowledged it survives a crash.
5. I'm charged for exactly the occupied bytes of my files, and never for a hole.
6. The stretches and the changed ranges that I'm told of are exact, and one download never mixes two
   revisions.
7. Only those whom I've shared a file with can read it, and only its writers can change it.
