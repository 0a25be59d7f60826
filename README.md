# Huge files with holes

An HTTP store for enormous files that are mostly zeros. You can write anywhere in a file, you're
charged only for the bytes that are occupied, and batches from different writers are all accepted
unless their bytes conflict.

## Running it

    stet build && tmp/main

It listens on `HOST` (127.0.0.1) and `PORT` (8080), and keeps its data in the folder `DATA` (data).
`QUOTA_BYTES` (10 GiB) is how many occupied bytes each member's files may have between them.

This writes "hello" a terabyte into a new file, and reads it back:

```sh
URL=127.0.0.1:8080
TOKEN=$(curl -s $URL/join --json '{"name":"ann","password":"a long password"}' | sed 's/.*"token":"\([^"]*\)".*/\1/')
api() { curl -s -H "Authorization: Bearer $TOKEN" "$@"; }
FILE=$URL/files/$(api $URL/files --json '{"name":"disk.img"}' | cut -d'"' -f4)

api $FILE/batches --json '{"base":0,"edits":[{"op":"write","at":1000000000000,"bytes":"aGVsbG8="}]}'
# {"revision":1,"length":1000000000005,"occupied":5}
api "$FILE/stretches?from=0&limit=1"
# {"revision":1,"length":1000000000005,"stretches":[{"start":1000000000000,"end":1000000000005}],"next":null}
api $FILE/bytes -r 999999999998- | od -An -c
#   \0  \0   h   e   l   l   o
api $FILE/batches --json '{"base":0,"edits":[{"op":"clear","start":0,"end":1000000000002}]}'
# 409, with "ranges":[{"start":1000000000000,"end":1000000000002}]
```

## The API

A range in JSON includes its `start` but not its `end`. An error has `error`, which is a code, and
`message`. A write that repeats an `Idempotency-Key` header gets its first response again.

| Route | What it does |
|-|-|
| `POST /join`, `/login` | Take `name` and `password`, and return a bearer `token`, which `POST /logout` ends |
| `GET /usage` | Your `used` bytes, and your `quota` |
| `POST /files` | Takes `name`, and creates an empty file at revision 0 |
| `GET /files?from&limit` | The files that you own or that are shared with you |
| `GET /files/:id` | Its `name`, `revision`, `length` and `occupied` bytes, and your `role` |
| `DELETE /files/:id` | Deletes it, if you own it |
| `POST /files/:id/batches` | Makes a batch of edits |
| `GET /files/:id/bytes` | Its bytes, or one `Range` of them, with the revision in `X-Revision` and `ETag` |
| `GET /files/:id/stretches?from&limit` | The occupied stretches from that offset on. `limit=1` jumps to the next |
| `GET /files/:id/changes?since&from&limit` | The ranges that changed after a revision, and whether the length did |
| `GET /files/:id/members` | Who has access to it |
| `PUT /files/:id/members/:name` | Lets the owner give a member the `role` of `reader` or `writer` |
| `DELETE /files/:id/members/:name` | Lets the owner remove a member, or a member leave |

### Writing

```json
{
  "base": 1,
  "reads": [{"start": 0, "end": 512}],
  "reads_length": false,
  "edits": [
    {"op": "write", "at": 4096, "bytes": "aGVsbG8="},
    {"op": "clear", "start": 8192, "end": 16384},
    {"op": "resize", "length": 1000000000005}
  ]
}
```

`base` is the revision that you last read, or the oldest if your reads saw several. `reads` and
`reads_length` are optional, and say what else your edits depend on. `bytes` is base64. The edits
are made in order, and a write past the end makes the file longer. A resize depends on the length,
and on every byte past its new end. A batch that's refused changes nothing:

| Refusal | Why |
|-|-|
| 409 `conflict` | Something that it read or would write has changed since `base`. The reply has the first 100 such `ranges`, `length_changed` and the current `revision` |
| 400 `unknown_revision` | The file hasn't reached `base` |
| 410 `too_old` | More than 300,000 separate ranges have changed since `base`, and it's been forgotten |
| 413 `over_quota` | The file's owner doesn't have room |
| 413 `too_fragmented` | The file would have more than 250,000 stretches |

### Reading

A download stops at the end of the file, and is all of one revision. One of over 1 MiB is cut short
if a part that it hasn't read yet changes. As is usual in HTTP, a `Range` that's malformed or has
several parts gets the whole file.

For a list's next page, pass its `next` as `from`. Each page is of the revision that it names. To
keep a copy up to date, ask for the changes since its revision, set its length, fetch what's left of
those ranges, and remember the first page's revision. A changed range may lie past the end, if it
was cut off.

### Limits

A file can be 2^53 - 1 bytes long. A batch can have 1,000 edits, 1,000 reads and 8 MiB of JSON. A
member can own 1,000 files, and a file can have 1,000 members. Batches are saved one at a time, so
one that clears 250,000 stretches holds up other writers for a second or two.

## What's proved, and what's tested

Proved, taking the store's word for its tables:
- A read gives zeros outside the stretches that were found for it, whatever the disk still holds.
- Given a list of ranges in order, adding or clearing some changes exactly those bytes, and leaves
  the list in order and fully joined. Stretches and history are both edited that way.
- The ranges that are checked for a batch are exactly the bytes that it read or would write.
- A conflict changes nothing. An accepted batch adds one revision, and isn't based on a future or
  forgotten one. If it reads or sets the length, the last recorded change of length isn't after its
  base.
- A member's usage moves by exactly as much as their files' counts of occupied bytes. A batch is
  refused for quota just when it would raise its owner's usage past it.
- The access check lets in exactly the right roles. No route lets anyone but a writer or the owner
  change a file's revision, length or size, or anyone but the owner share or delete it.

Only tested:
- Saving those lists in pages and finding ranges in them, storing bytes, counting occupied bytes,
  recording changes and sweeping. So whether a read returns what was written, and whether a batch
  conflicts, is tested from end to end against a plain model with an item for each byte.
- That batches are whole and durable, under simulated crashes, power cuts, full disks and races.
- That a download never mixes revisions, and that each route that reads makes the access check.
- The longest file, the largest batch and the most stretches, on the built server.

The limits on files, members and stretches are checked on every change.

## The code

| In src/ | |
|-|-|
| spans, runs, range_map | Ranges, lists of labeled ranges, and those lists saved in pages |
| blocks | The written bytes |
| batch, contents | A batch, and how it's checked and applied |
| state, access, quota | The tables and their rules, and who may do what |
| accounts, files, sharing, writing, reading, download | The routes |
| sweeper | Gives back disk space in the background |
