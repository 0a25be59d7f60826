# Huge files with holes

This is an HTTP server for engineers who share enormous files that are mostly zeros, such as disk
images. You can write anywhere in a file, and you're charged only for the bytes that are occupied. A
run of occupied bytes is called a *stretch*, and the rest of the file is *holes*, which read as zeros.

A writer sends a *batch* of edits, which makes the file's next *revision*. The batch names its *base*,
which is the revision that the writer last read, and it's a conflict only if what it read or would
write has changed since then. So several people can work on different parts of one file. A *snapshot*
keeps the file as it is, to be downloaded or restored later.

## Running it

Build the server and start it:

    stet build && tmp/main

It listens on `HOST` (127.0.0.1) and `PORT` (8080), and keeps its data in the folder `DATA` (data).
`QUOTA_BYTES` (10 GiB) is how many bytes each member's files and their snapshots may have between
them.

**Set `JOIN_CODE` whenever people outside the team can reach the server.** Joining then needs that
text as its `code`. Without it anyone may join, and each account has a whole quota. Anyone who knows
the code can still join more than once. Wrong guesses aren't limited, so choose a random one, as from
`openssl rand -hex 16`. If it's set to fewer than 16 bytes, or is empty, the server doesn't start.
Setting, changing or removing it takes a restart, and does nothing to accounts, tokens or files.

With a new server running and no code set, try this in another terminal. It joins as Ann and creates
a file. It writes "hello" a terabyte into that, finds the stretch, and reads it back. The last batch
is refused, since it would clear bytes that have changed since its base. Each comment is the answer
to the command above it.

```sh
URL=127.0.0.1:8080
TOKEN=$(curl -s $URL/join --json '{"name":"ann","password":"a long password"}' | sed 's/.*"token":"\([^"]*\)".*/\1/')
api() { curl -s -H "Authorization: Bearer $TOKEN" "$@"; }
FILE=$URL/files/$(api $URL/files --json '{"name":"disk.img"}' | cut -d'"' -f4)

api $FILE/batches --json '{"base":0,"edits":[{"op":"write","at":1000000000000,"bytes":"aGVsbG8="}]}'
# {"revision":1,"length":1000000000005,"occupied":5}
api "$FILE/stretches?from=0&limit=1"
# {"revision":1,"length":1000000000005,"stretches":[{"start":1000000000000,"end":1000000000005}],"next":null}
api $FILE/bytes -r 999999999998- | od -An -c
#   \0  \0   h   e   l   l   o
api $FILE/batches --json '{"base":0,"edits":[{"op":"clear","start":0,"end":1000000000002}]}' -w '\n%{http_code}\n'
# {"error":"conflict","message":"Something that the batch read or would write has changed.","revision":1,"ranges":[{"start":1000000000000,"end":1000000000002}],"length_changed":false}
# 409
```

## The API

A range in JSON includes its `start` but not its `end`. An error has `error`, which is a code, and
`message`. A route takes just the query parameters that are listed here, in lower case. Any other
gets 400 `unknown_parameter`, even with an empty value, and nothing is changed.

| Route | What it does |
|-|-|
| `POST /join`, `POST /login` | Take `name` and `password`, and return a bearer `token`, which `POST /logout` ends. A name can't be an email address. If `JOIN_CODE` is set, a join also takes `code`, and gets 403 `bad_code` without the right one |
| `GET /usage` | Your `used` bytes, and your `quota` |
| `POST /files` | Takes `name`, and creates an empty file at revision 0 |
| `GET /files?from&limit` | The files that you own or that are shared with you |
| `GET /files/:id` | Its `name`, its `owner`'s name, its `revision`, `length` and `occupied` bytes, the bytes `kept` only by its snapshots, and your `role`. Creating and listing files give the same details |
| `DELETE /files/:id` | Deletes it and its snapshots, if you own it |
| `POST /files/:id/batches` | Makes a batch of edits |
| `GET /files/:id/bytes?snapshot` | Its bytes, or one `Range` of them, with the revision in `X-Revision` and `ETag` |
| `GET /files/:id/stretches?from&limit&snapshot` | The occupied stretches from that offset on. `limit=1` jumps to the next |
| `GET /files/:id/changes?since&from&limit` | The ranges that changed after a revision, and whether the length did |
| `POST /files/:id/snapshots` | Lets a writer or the owner keep the file as it is now, under a `name`. Returns that, its `revision`, `length` and `occupied` bytes, and who it's `by` |
| `GET /files/:id/snapshots` | Those details for all of its `snapshots`, oldest first |
| `POST /files/:id/snapshots/:name/restore` | Takes `base`, and makes the snapshot the file's next revision |
| `DELETE /files/:id/snapshots/:name` | Lets the owner delete any snapshot, or a writer their own |
| `GET /files/:id/members` | Who has access to it |
| `PUT /files/:id/members/:name` | Lets the owner give a member the `role` of `reader` or `writer` |
| `DELETE /files/:id/members/:name` | Lets the owner remove a member, or a member leave |

A token lasts 30 days, and a member's 21st login ends their least recently used token. No route
changes a password.

If an accepted write had an `Idempotency-Key` header, sending it again within a day gets the same
response, and does nothing more. A write that was refused is tried afresh, and so is a join, a login
or a logout. A member can use 100,000 keys a day.

### Writing

```json
{
  "base": 1,
  "reads": [{"start": 0, "end": 512}],
  "reads_length": false,
  "edits": [
    {"op": "write", "at": 4096, "bytes": "aGVsbG8="},
    {"op": "clear", "start": 8192, "end": 16384},
    {"op": "resize", "length": 1000000000005}
  ]
}
```

`base` is the revision that you last read, or the oldest if your reads saw several. `reads` and
`reads_length` are optional, and say what else your edits depend on. `bytes` is base64. The edits
are made in order, and a write past the end makes the file longer. A resize depends on the length,
and on every byte past its new end. A batch that's refused changes nothing:

| Refusal | Why |
|-|-|
| 409 `conflict` | Something that it read or would write has changed since `base`. The reply has the first 100 such `ranges`, `length_changed` and the current `revision` |
| 400 `unknown_revision` | The file hasn't reached `base` |
| 410 `too_old` | `base` has been forgotten, even if nothing conflicts. That takes more than 150,000 changed ranges since then, though they may all join into one |
| 413 `over_quota` | The file's owner doesn't have room |
| 413 `too_fragmented` | The file would have more than 250,000 stretches |

### Quota and disk space

A file's owner pays for it, whoever writes. So by seeing which batches get `over_quota`, a writer can
work out the owner's total usage, which includes files that aren't shared with that writer. Written
zeros are occupied like any other bytes, unless a sparse write skips them.

A writer can fill the owner's quota with snapshots, or take all 50 of the file's places for them,
until the owner deletes them. The quota doesn't count a file's *history*, which is its record of the
ranges that each revision changed, so a member whose quota is full can still use up disk space.

Bytes that are cleared, cut off or deleted stop counting at once, unless a snapshot has them. The
server gives their disk space back later, in the background, which is called *sweeping*. On a quiet
server, the space can take a day or more to come back.

### Uploading a disk image

A write with `"sparse": true` skips its empty blocks. A block is 4,096 bytes that start at a multiple
of 4,096 in the file, and it's skipped if it lies wholly within the write and is all zeros there. A
skipped block is a hole, so it's free. The rest is stored, zeros included, and the file still grows
to the write's end. It counts as one edit. `sparse` can only be `true` or `false`, and only on a write.

With `api` as above, this uploads disk.img to a new file, and then reads it back. It exits with 0
only if that gives exactly the image. Each piece has to fit in a batch, and should be a multiple of
4,096 bytes, since a block that's split between two writes is stored.

```sh
FILE=$URL/files/$(api $URL/files -S --json '{"name":"disk.img"}' | cut -d'"' -f4) BASE=0
(
  send() { api $FILE/batches -S --fail-with-body --json @-; }
  PIECE=4194304 AT=0
  SIZE=$(wc -c < disk.img) || exit
  printf '{"base":%s,"edits":[{"op":"resize","length":%s}]}' $BASE $SIZE | send || exit
  while [ $AT -lt $SIZE ]; do
    {
      printf '{"base":%s,"edits":[{"op":"write","sparse":true,"at":%s,"bytes":"' $BASE $AT
      dd if=disk.img bs=$PIECE skip=$((AT / PIECE)) count=1 2>/dev/null | base64 | tr -d '\n'
      printf '"}]}'
    } | send || exit
    AT=$((AT + PIECE))
  done
  api $FILE/bytes -S --fail | cmp - disk.img >&2
) || { echo "The upload of disk.img is incomplete." >&2; false; }
```

To upload over a file that's in use, change the first line to set `FILE` to that file, and `BASE` to
the revision that you last read. The batches don't overlap, so they can all have that `base`. The
file gets the image's length, and the script fails if someone else's edit makes it differ from the
image. An upload that fails leaves what it had sent, so upload over that file or delete it.

A sparse write still reads back as you sent it: any bytes that a skipped block had are cleared, and
show up in the changes. So it conflicts with a change anywhere in its range, as any write does.

The holes can take a file past its limit on stretches. An image whose blocks are by turns full and
empty gets `too_fragmented` at 1.9 GiB, so upload such an image without `sparse`.

### Reading

A download stops at the end of the file, and is all of one revision. One of over 1 MiB is cut short
if a part that it hasn't read yet changes, its revision becomes too old, or you lose access to the
file. As is usual in HTTP, a `Range` that's malformed or has several parts gets the whole file.

For a list's next page, pass its `next` as `from`. Each page is of the revision that it names. To
keep a copy up to date, ask for the changes since its revision, set its length, fetch what's left of
those ranges, and remember the first page's revision. A changed range may lie past the end, if it
was cut off.

### Snapshots

To back up a file while others edit it, download a snapshot. That's cut short only if the snapshot
is deleted or you lose access. With `api` as above, and a `FILE` that's short enough to download:

```sh
(
  DETAILS=$(api $FILE -S --fail) && SNAPSHOTS=$(api $FILE/snapshots -S --fail) || exit
  PREFIX=backup-in-progress.$(printf %s "$DETAILS" | sed 's/.*"role":"\([a-z]*\)".*/\1/')

  # Remove what your failed runs have left. Another writer's snapshot gets 403, and stays.
  rm -f $PREFIX.*
  for OLD in $(printf %s "$SNAPSHOTS" | grep -o "\"name\":\"$PREFIX\.[^\"]*" | cut -d'"' -f4); do
    api -X DELETE $FILE/snapshots/$OLD -o /dev/null -w '%{http_code}' | grep -Eq '204|403|404' || exit
  done

  NAME=$(mktemp $PREFIX.XXXXXX) || exit
  trap 'rm -f $NAME; api -X DELETE $FILE/snapshots/$NAME -o /dev/null || true' EXIT
  api $FILE/snapshots -S --fail-with-body --json "{\"name\":\"$NAME\"}" &&
    api "$FILE/bytes?snapshot=$NAME" -S --fail -o $NAME &&
    sync $NAME && [ ! -d backup.img ] && mv $NAME backup.img
) || { echo "The backup failed, and backup.img is as it was." >&2; false; }
```

It exits with 0 only if backup.img is the whole file as it was during that run. The download goes to
a new file, which only you can read, and replaces backup.img once it's whole, so you need room for
both. A run that can't delete its snapshot leaves that to your next, so don't start one while your
last is still going.

If the file is mostly holes, list `stretches?snapshot=` with a snapshot's name, and fetch only those
ranges.

**Bytes that you clear, cut off or overwrite stay readable in any snapshot that has them,** to every
member of the file, even one who's added later. To be rid of them, delete those snapshots too.

A name is 1 to 64 ASCII letters, digits, dots, hyphens or underscores, and begins with a letter or a
digit. Case matters. Taking one that's in use gets 409 `taken`, and asking for one that the file
doesn't have gets 404.

The owner is charged once for each written byte, while the file or any snapshot has it, so `used`
adds up `occupied` and `kept`. Taking a snapshot copies nothing, and is free. Clearing a byte that a
snapshot has frees nothing, and overwriting it costs one more, even with the same value.

A restore gives the file the snapshot's bytes, holes and length, and leaves every snapshot in place.
It's answered and refused like a batch that read every byte and the length, and never raises usage.
It changes only the bytes that it brings back, turns into holes or cuts off, so colleagues who are
working elsewhere get no conflict. It takes whichever snapshot has the name by then, and its `base`
doesn't tell you if someone has deleted the one that you meant and taken another.

### Limits

A file can be 2^53 - 1 bytes long. A batch can have 1,000 edits, 1,000 reads and 8 MiB of JSON. A
member can own 1,000 files, and a file can have 1,000 members and 50 snapshots, after which taking
one gets 409 `too_many_snapshots`. Batches are saved one at a time, so one that clears 250,000
stretches holds up other writers for a second or two.

### After millions of edits under a snapshot

Nothing limits how finely edits under a snapshot may divide a file. Each separate place that's edited
while a file has a snapshot adds to its maps, which the quota doesn't count. It stays there until
it's cleared, restored, or overwritten once there are no snapshots.

Downloads and small batches work however many there are, though a MiB can take 5 seconds to send. The
jobs below go through all of them. These times were measured on 4 cores, with one snapshot, and edits
under its later ones count too. **Every other writer, of any file, waits for as long as a deletion,
a resize or a restore takes,** and so does a login. Readers don't wait.

| Places edited | 3 million | 16 million | 20 million |
|-|-|-|-|
| Listing the snapshot's stretches | 2 s | 15 s | 20 s |
| Deleting the snapshot | 3 to 4 s | 20 s | 27 s |
| Resizing the file to 0, or clearing it | 6 to 8 s | 42 s | 58 s |
| Restoring the snapshot | 8 to 12 s | 59 s | Refused after 60 s |

A change has a minute, so the limit there is about 16 million places for a restore and 20 million for
a resize, and at that rate 45 million for a deletion. It also has 8 GiB of memory, or what the server
can spare: three million need a `STET_MEMORY` of 2G. Past a limit it gets 413, 422, 503 or 507, and
nothing is changed. Then do the job in parts. A million places at a time takes about 4 seconds, and
100,000 fit a server with 256M. If a part is refused, halve it.

- **To resize or clear,** shrink the file a part at a time, or clear a part in each batch.
- **To restore,** shrink the file to 0 in that way, and then restore. If that's still refused, as it
  can be when the file has other finely edited snapshots, download the snapshot's ranges and write
  them to the file. That's charged for as any write is.
- **To delete,** first delete the newer snapshots, newest first. Then read the file's edited
  stretches a few MiB at a time, and write each back as it is, with the revision that you read as
  `base`. That joins the places up, so the snapshot can be deleted. Until it is, the bytes are charged
  for twice. If there's no quota for that, download the file, shrink it to 0 in parts, delete the
  snapshot and upload the file again.
- **To list,** which has an hour and needs little memory, ask for a smaller `limit`, and go on from
  `next`. If one stretch is too much, download it by `Range`, and go on `from` a later offset.

Those steps can't join up places that were already divided when a snapshot was taken. So a snapshot
may become too large to delete if it's taken after more than about 20 million scattered edits under
an older one, and they're then all cleared or rewritten. **Only deleting the file frees such a
snapshot.** That limit was estimated from the times above, and wasn't measured. To stay clear of it,
delete the newer snapshot before you shrink or rewrite the file.

## What's proved, and what's tested

A proof covers every input, and files of any size. A test covers only the cases that it tries. The
numbers in brackets are those of the rules in NOTES.md.

Two words from "Quota and disk space" come up below. A file's *history* is its record of the ranges
that each revision changed, from which conflicts are found, and its oldest part is forgotten when it
grows too long. *Sweeping* is the background job that gives back the disk space of unwanted bytes.

### What's proved

- **You read back what was written (1).** An accepted batch leaves each byte and the length as its
  edits say, and changes no other file. Reading a range gives those bytes, with zeros for holes.
  Sweeping changes none of them.
- **A stale batch is refused, and no other is called a conflict (2, 3).** A batch is stale if a byte
  that it read or would write has changed since its base, or if it depends on the length and that
  has. A conflict changes nothing, and names exactly the first 100 such ranges. A base is refused
  just when the file hasn't reached it or has forgotten it.
- **The history misses no change (2, 6).** A batch records just the bytes that it stored or cut off,
  and the occupied ones that it cleared or skipped. No route or job can make a byte different
  without recording that. Forgetting the oldest changes loses nothing that's needed to check a base
  which is still accepted.
- **The charges add up (5).** After every route and job, a file's `occupied` is the number of its
  occupied bytes, and `kept` is the number of stored bytes that only its snapshots have. Its owner's
  usage rises and falls by exactly as much as those two do. A batch is refused for quota just when
  it would raise that usage past the quota.
- **A sparse write skips just the blocks that it should (1, 5).** It leaves holes there, and stores
  its other bytes. A write without `sparse` stores them all, and either kind reads back as it was
  sent. A batch raises usage by no more than the number of bytes that its writes don't skip.
- **A snapshot never changes (10).** A new one has the file's bytes, holes, length and revision, and
  no route or job changes it while the file has it. Taking one changes no byte, revision or charge,
  and is refused if the name is in use or the file has 50. Deleting one leaves the file's bytes and
  history as they were.
- **A restore loses no edit made since its base (2, 6).** It's never accepted if a byte or the length
  has changed since then, and is called a conflict for no other reason. It gives the file the
  snapshot's bytes, holes and length, and never raises usage. It records as changed just the bytes
  that it brings back, turns into holes or cuts off.
- **The lists of stretches and changes are exact (6).** A page has just the right bytes, with the
  ranges that meet joined up, and `next` is the first such byte that it leaves out.
- **A download never mixes two revisions (6).** It's read a part at a time, and each later part is
  either refused or has the bytes of the revision that it began with. A part is refused only if the
  reader has lost access, the part has changed or that revision is forgotten. A part of a snapshot
  is refused just when the reader has lost access or the snapshot is gone. That a part is read in
  time is only tested.
- **Each role can do only what it should (7).** The check of access lets in exactly the right roles.
  No route or job lets anyone but a writer or the owner change a file's bytes, history, revision,
  length, charges or snapshots. Only the owner can share or delete it, or delete another's snapshot.
  A new file inherits no bytes, snapshots or members. All of this goes by the roles that are saved.
  That the right members have those roles is only tested.
- **Reading one file tells you nothing of those that aren't shared with you (7).** Its details,
  stretches, changes, bytes and snapshots, and the refusals to give them, don't depend on those files
  or even on whether they exist. Writing isn't covered, since a writer can work out the owner's total
  usage from `over_quota`.
- **A join has to pass the check of its code (8).** It only makes an account after the code that was
  read from that request has passed. That's just when the server has no code, or the two are the
  same bytes.
- **A file's owner is the member who created it (9).** No route or job changes that, and the `owner`
  in its details is the name on that member's account.
- **Changes schedule their own sweeps.** That's true of each one that deletes a file, or leaves it
  with ranges to sweep.

### Where the proofs stop

- They don't say that a request finishes. One that panics, or runs out of time or memory, gets an
  error, or is cut short if it's a download, even where a rule above gives no reason to refuse it.
  The limits that were measured are under "After millions of edits under a snapshot".
- They trust the store to give back what was saved in it.
- Most of them assume that the saved data is consistent (`State.is_valid`). It's proved that a new
  store is, and that every route and job keeps it so, but nothing checks a folder that's opened.
- They're about the functions that the handlers call. That a handler calls them, with the right
  caller and inputs, and sends the right status and JSON, is only tested.

### What's only tested

- A batch happens whole and survives a crash (4). That's tried under simulated crashes, power cuts,
  full disks and races, as are taking, restoring and deleting a snapshot.
- Each route takes just the parameters in the table above, and any other changes nothing (11).
- A malformed batch, a bad `sparse` or a bad name for a snapshot is refused.
- Taking or restoring a snapshot copies no bytes.
- A file and a snapshot share a stored byte just when it came from the same write. So writing an
  equal value again is charged for, and is a change to a restore.
- A download takes the range that was asked for, and sends all of its parts in order.
- The lists of files and members, the usage and the routes that write tell a stranger nothing.
- A file's ranges are counted correctly. That decides when a batch gets `too_fragmented` or
  `too_old`, and whether the file has ranges to sweep.
- Swept bytes really leave the disk, writers can't get ahead of the sweeping, and bytes can be freed
  when the disk is full.
- A file can be shared with anyone who can join. Sharing gives just the role that was asked for,
  removing a member takes it away, and only a file's creator has the owner's role.
- Tokens end, and an `Idempotency-Key` repeats a write, as "The API" says.
- The server reads `JOIN_CODE`, won't start with a short one, and finds the `code` in a request. A
  bad code is refused before the name and password, and no code reaches a reply, the log or the data
  folder.
- Data folders from before files named their owners, and from before snapshots, open as they were.
- The first example gives the answers that it shows. The upload and backup scripts succeed only with
  a whole and current copy, and a failed backup keeps the last one (12). They're run as printed, with
  each request failing in turn.
- Edits don't stop a download (10), even with every other byte of a MiB different from each of 50
  snapshots to the next.
- A snapshot can be listed, restored, deleted or cut off after three million edits. A server with
  too little memory refuses the last three with nothing changed, and does them in parts.
- The built server handles the longest file, the largest batch, the largest sparse write, the most
  stretches, the longest history, the most snapshots and a backup of a busy file.

Files and their snapshots are also compared with a plain model, which has an item for each byte and a
whole copy for each snapshot, and is written apart from the proofs. The limits on files, members and
stretches are checked at run time, on every change that could pass them.

## Working on it

`stet test` runs the tests in src/. Before a change lands, run the proofs and all of the tests:

    stet prove --thorough && stet test --thorough --scripts

The scripts in slow/ take minutes each, so that leaves them out. To run one:

    stet build && stet build slow/downloads_after_densest_edits.stet -o tmp/slow
    PROGRAM=$PWD/tmp/main SCRIPT=$PWD/tmp/slow
    (cd "$(mktemp -d)" && PROGRAM=$PROGRAM PORT=8099 URL=http://127.0.0.1:8099 $SCRIPT)

| In src/ | What it has |
|-|-|
| main | The settings, and starting the server |
| accounts, files, sharing, writing, reading, download, snapshots | The routes |
| parameters, request_limits | Which query parameters each route takes, and how much time and memory it gets |
| changing, refusals | The steps that every change to a file takes, and what a client is told if it's refused |
| state, access, quota, join_code | The tables and their rules, who may do what, and who may join |
| contents, lookups, history | The tables of what's in each file, reading them, and what each revision changed |
| batch, conflicts, edits | A batch, and how it's checked and applied |
| versions, restoring | Taking, deleting and restoring a snapshot |
| blocks | The written bytes, in layers, so that an offset can have several |
| sources, moving | Which layer the file and each snapshot have a byte from, and how that changes |
| sweeping, sweeper | Giving back disk space in the background, with help from writers when that's behind |
| spans, runs, range_map, pages | Ranges, lists of labeled ranges, and those lists saved in pages |
| meaning | What the tables say about each byte, in the terms that the claims use |
| privacy, proofs/ | The privacy proofs and some lemmas, none of which runs |

| Tests | What they try |
|-|-|
| src/scenes/ | The whole server on a simulated machine, in a file for each subject |
| src/main.tests | Every route at once, for leaks and broken rules |
| The other .tests files in src/ | The module of the same name. The plain model is in model.tests |
| test/, slow/ | The built server, with old data, large inputs and this page's scripts. They share test/helpers/ |
