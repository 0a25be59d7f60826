# Reviews

## 2027-01-09, of 93192ae

Tried on the built server, on 4 cores:
- About 5,700 random batches and restores against a model written from NOTES.md, with sparse writes,
  snapshots, stale bases, a small quota and kills, at offsets 0, 2^40 and the end of the longest
  file. Every reply, byte, stretch, change and charge agreed.
- Eight writers racing on a counter through three kills, a stranger, repeated keys, odd JSON, names,
  queries and `Range`s, a second server on the same folder, and a journal that was cut short.
- A 9.4 GiB upload and download, 100 GiB of holes, 250,000 stretches, 50 snapshots, three million
  edits under a snapshot, and README's upload and backup scripts.

A full disk wasn't tried. The server itself never gave a wrong byte or charge.

### Bugs, worst first
Bugs 2 and 3 are at limits on CPU time, so the counts will differ on another machine.

1. **README's backup script saves an old backup as the new one, and succeeds.**
   - Input: write "monday", and run the script under "Snapshots" so that its download fails, as when
     backup.img can't be written. Write "tuesday", and run it again with nothing in its way.
   - Right: backup.img has "tuesday", or the script fails. It's offered as the way to back up a file.
   - Seen: it prints the 409 `taken`, but goes on to download the first run's snapshot, deletes that
     and exits with 0. backup.img has "monday".

2. **A finely edited snapshot can't be downloaded reliably.**
   - Input: write 2 MiB of "a", and take the snapshots s0 to s49. In batches of 1,000, write "b" at
     1,048,576 + 2i for each i below 500,000. Then `GET bytes?snapshot=s0`.
   - Right: 2 MiB of "a". README says that this is "cut short only if the snapshot is deleted or you
     lose access", and that even after three million edits the file can still be read.
   - Seen: 200, cut short after 1 MiB, in 3 of 3 tries, and in 5 of 10 after a restart. With
     `Range: bytes=1048576-` it was 500 `over_cpu` in 5 of 5, and once in 5 after 400,000 edits.
     Ranges of 64 KiB work. On a busier machine it also happened with a single snapshot, after a
     million such edits.

3. **A restore stalls all writers for much longer than README says, and fails much sooner.**
   - Input: write 128n bytes of "a", and take a snapshot. In batches of 1,000, write "b" at 128i for
     each i below n. Restore the snapshot, while another member writes to a file of their own.
   - Right: README gives "a second or two" for n = 1,000,000, and about three million for refusals.
   - Seen: the restore and the other member's batch both took over 5 s at a million, and 8 s at 1.5
     million. On a server that had just been restarted, the restore took 7 s at a million, and got
     422 `over_cpu` after 10 s at 1.5, 2 and 2.5 million. A restore can't be asked for in parts.

4. **A snapshot's stretches can't be listed after three million edits.**
   - Input: as in 3, with n = 3,000,000 and all offsets raised by 2^40. Then
     `GET stretches?snapshot=s&limit=1`.
   - Right: its one stretch. README names only clearing, restoring and deleting as failing there, and
     gives this list as the way to back up a file that's mostly holes.
   - Seen: 507 `over_memory`, "ask for less at a time". It worked at 2.5 million.

5. **A refused write isn't repeated for its `Idempotency-Key`.** README's words may be what's wrong.
   - Input: with a key, take a snapshot under a name that's in use. Delete the snapshot that has the
     name, and send the same request and key again.
   - Right: 409 `taken` again, since README says that a repeat "gets its first response again".
   - Seen: 201, and a new snapshot. A batch's 409 is also worked out afresh. Accepted writes are
     repeated properly, even after a kill.

### For the owner to decide
README.md or NOTES.md allows each of these. All were tried, and could hurt a user.
- After three million edits, deleting the snapshot gets 413 and restoring it gets 422. Its `kept`
  bytes are still charged for, and README's only way out is to delete the whole file.
- A sparse upload can fail where a plain one fits. An image whose blocks are by turns full and empty
  got 413 `too_fragmented` at 1.9 GiB, and stayed partly uploaded. README's upload section doesn't
  warn of it.
- A writer can work out the size of the owner's private files. It took 16 trial writes to get it to
  the byte, with a quota of 100,000.
- A writer can fill the owner's quota and keep it full with a snapshot, which outlasts their removal,
  or take all 50 snapshots, so that the owner's backup is refused. The owner can delete those.
- "аnn", with a Cyrillic letter, can join beside "ann" and put a file in anyone's list unasked. Its
  `owner` then looks like Ann.
- After 310,000 one-byte edits, a write a terabyte away from them got 410 `too_old`, though SPEC.md
  rejects edits "only when their bytes really conflict".
- Nothing checks a folder that's opened. With its journal cut in half, the server logged that and
  started from what was left.

## 2027-01-09, of 252a38b

The code is the same as above, so those bugs are still open. This looked where that review didn't:
- A full disk, on the simulated one: filling it by uploading, then clearing, shrinking, deleting,
  restarting and writing again. A real one wasn't filled.
- Each of the data folder's files removed, halved or with bits flipped, an upgrade from before
  snapshots with sweeps waiting, and going back. The server gave the right bytes, cut the download
  short or didn't start.
- 150 downloads at once, 48 uploads at once in as little as 256 MB, nine writers churning under a
  small quota, and 50 snapshots with 10,000 edits after each.
- The sweeper after two million edits under 50 snapshots, README's way to keep a copy up to date
  while writers and restores race, 1,000 files, HEAD, `If-` headers, tokens and odd join codes.
- README's scripts when the server stops under them.

The server lost no acknowledged batch, and gave no wrong byte. The limit of 1,000 members wasn't tried.

### Bugs, worst first

1. **README's upload script stops partway, reports no error, and succeeds.**
   - Input: run the script under "Uploading a disk image" on 256 MiB of random bytes. While it runs,
     stop the server with SIGTERM and start it again.
   - Right: the whole image is stored, or the script fails. Someone may delete their copy next.
   - Seen: it prints only accepted batches, and exits with 0, even under `bash -e -o pipefail`. The
     file had 212 of the 256 MiB. With the server down from the start, it prints nothing and exits
     with 0. After 413 `over_quota` it prints that, but still exits with 0.

2. **Uploading over a longer file, as README says to, leaves the end of the old image on the new.**
   - Input: write 16,384 bytes of "OLD!". Run the script's loop on that file, with base 1 and a
     disk.img of 4,096 bytes of "new!".
   - Right: a download gives disk.img, or README says that the file has to be resized too. It says
     only to "give the revision that you last read".
   - Seen: exit 0. The download has 16,384 bytes, of which the last 12,288 are the old image's, and
     those are still charged for.

3. **On a full disk, a file can't be shrunk if only holes are cut off.** The words may be what's wrong.
   - Input: write "abcdef" and resize to 1,000. Fill the simulated disk, and resize to 500.
   - Right: 200. NOTES.md says that shrinking still works while the store's reserve lasts.
   - Seen: 507 `full`. The reserve was there, since a clear and a delete then worked.

4. **An accepted join isn't repeated for its `Idempotency-Key`.** The words may be what's wrong.
   - Input: send the same `POST /join` twice, with one key.
   - Right: the first response again, as README says of any write.
   - Seen: 200, and then 409 `taken`, as if someone else had the name. Logging in works. A repeated
     logout gets 401.

### For the owner to decide
Nothing rules these out. All but the last were tried, and each could hurt a user.
- `DELETE /files/:id?snapshot=s` deletes the whole file and all of its snapshots, with 204. That's
  how reads name a snapshot, but unknown parameters are ignored. So too, `bytes?snapshots=s` gives
  the file as it is now.
- README's backup script downloads straight over backup.img. When the server was killed, it failed,
  but had replaced the last good backup with 1.3 GB of 2.1.
- A restore goes by name, and its `base` doesn't cover that. Ann listed "s", Bo deleted it and took
  another "s", and Ann's restore got 200 and Bo's new one.
- A member's 21st login ends their least recently used token. That cut short a snapshot's download
  that was using it. README mentions neither that nor the 30 days that a token lasts.
- A member with no quota can still use up the disk. With `QUOTA_BYTES=0`, 20,000 batches of resizes
  on 20 files grew the folder from 51 to 406 MB in two minutes. A member can have 1,000 files.
- On a full disk, making a writer a reader gets 507.
- Cleared bytes' space comes back "a little later", but that can be many hours on a quiet server.
  After 50 MiB was cleared from a full simulated disk, about 10 MB had come back in an hour, and the
  rest in 31. More writing hurried it: 43 MiB fitted within a quarter of an hour.
- No route changes a password. A leaked one works for good, and a forgotten one loses every file
  that wasn't shared.
