#!/bin/sh
# Runs README.md's scripts, as it prints them, against the built server.
README=$(dirname "$0")/../README.md
MIB=1048576

check() {
  what=$1 && shift
  "$@" || { echo "expected that $what" >&2; cat errors >&2; exit 1; }
}

# The first script under a heading.
script() {
  awk -v heading="$1" '$0 == heading { found = 1 } copying && /^```/ { exit } copying { print }
    found && /^```sh/ { copying = 1 }' "$README"
}

start() {
  : > ready
  env "$@" "$PROGRAM" > ready 2> server.log &
  export SERVER=$!
  until [ -s ready ]; do check "the server starts" kill -0 $SERVER; sleep 0.05; done
}

stop() { kill -9 $SERVER 2> /dev/null; wait $SERVER 2> /dev/null; }
trap stop EXIT

join() { curl -s $URL/join --json "{\"name\":\"$1\",\"password\":\"a long password\"}" | field token; }
field() { sed "s/.*\"$1\":\"\{0,1\}\([^\",}]*\).*/\1/"; }
fill() { head -c $1 /dev/zero | tr '\0' "$2"; }
new_file() { export FILE=$URL/files/$(api $URL/files --json '{"name":"disk.img"}' | field id); }
newest_file() { FILE=$URL/files/$(api "$URL/files?limit=1000" | field id); }
revision() { api $FILE | field revision; }
edit() { api $FILE/batches --fail -o /dev/null --json "{\"base\":$(revision),\"edits\":[$1]}"; }
write() { edit "{\"op\":\"write\",\"at\":0,\"bytes\":\"$(printf %s "$1" | base64 -w0)\"}"; }

# Runs a script in a shell of its own, which has `api` and the code in $2.
run() { sh -c "$API; ${2:-:}; $1" > output 2> errors; }

EXAMPLE=$(script '## Running it')
API=$(printf '%s\n' "$EXAMPLE" | grep '^api()')
eval "$API"
UPLOAD=$(script '### Uploading a disk image')
BACKUP=$(script '### Snapshots')

# The example's comments are its answers. It needs a new server, and that server's address. curl
# doesn't end an answer with a newline, so lines are joined before they're compared.
try_example() {
  printf '%s\n' "$EXAMPLE" | sed "s|^URL=.*|URL=$URL|" > example.sh
  sh example.sh > output 2> errors
  check "it gives the answers that it shows, and not $(cat output)" \
    [ "$(tr -d '\n' < output)" = "$(sed -n 's/^# //p' example.sh | tr -d '\n')" ]
}

# As README.md says, this has another first line.
upload_over() { echo "FILE=$FILE BASE=$(revision)"; printf '%s\n' "$UPLOAD" | sed 1d; }
is_uploaded() { api $FILE/bytes --fail | cmp -s - disk.img; }
upload_fails() { ! run "$UPLOAD" "$1" && grep -q incomplete errors; }

try_uploads() {
  { fill $((4 * MIB)) x; fill $((4 * MIB)) '\0'; printf end; } > disk.img
  check "an upload works" run "$UPLOAD"
  newest_file
  check "it's sparse" [ "$(api $FILE | field length) $(api $FILE | field occupied)" = "8388611 4194307" ]
  check "a download is the image" is_uploaded

  check "it fails if the server stops after the first piece" upload_fails \
    'dd() { case "$*" in *skip=1*) kill -9 $SERVER; sleep 0.5;; esac; command dd "$@"; }'
  stop
  check "it fails if the server is down" upload_fails

  start QUOTA_BYTES=5000000
  fill $((8 * MIB)) x > disk.img
  (TOKEN=$(join cy) && check "it fails over quota" upload_fails) || exit
  stop
  start

  for size in 4096 0 5000; do
    fill $size n > disk.img
    check "$size bytes are uploaded over another length" run "$(upload_over)"
    check "nothing is left of the old image" is_uploaded
  done

  stale=$(upload_over)
  write edited
  check "an edit since the base is kept" [ "$(run "$stale" || api $FILE/bytes -r 0-5)" = edited ]

  rm disk.img
  check "it fails with no image" upload_fails
}

snapshot_count() { api $FILE/snapshots | grep -o '"by":' | wc -l; }
has_backup() { printf %s "$1" | cmp -s - backup.img; }
backs_up() { run "$BACKUP" && has_backup "$1"; }
backup_fails() { ! run "$BACKUP" "$1" && grep -q 'backup failed' errors; }

try_backups() {
  new_file
  check "an empty file is backed up" backs_up ''
  write monday
  rm backup.img && mkdir backup.img
  run "$BACKUP"
  check "it fails if backup.img can't be written" [ $? != 0 ]
  rmdir backup.img
  write tuesday
  check "the next run is up to date" backs_up tuesday
  check "it leaves no snapshot" [ $(snapshot_count) = 0 ]

  new_file
  write monday
  check "a backup works" backs_up monday
  edit '{"op":"resize","length":8589934592}'
  check "it fails if the server is killed during the download" backup_fails \
    '{ until [ $(cat backup* | head -c 9999 | wc -c) = 9999 ]; do sleep 0.01; done; kill -9 $SERVER; } & :'
  check "the last good backup is kept" has_backup monday
  stop
  start
  edit '{"op":"resize","length":3}'
  check "the next run works" backs_up mon
  check "it removes the failed run's snapshot" [ $(snapshot_count) = 0 ]
}

# Code for `run` that breaks a tool from its call number $2 to number $3. Such a call fails, either
# `before` it does anything, or `after` it has done its work, or when it's `halfway` through its
# output. That leaves the file `broke`.
breaking() {
  echo 0 > calls && rm -f broke
  cat <<END
$1() {
  echo \$((\$(cat calls) + 1)) > calls
  if [ \$(cat calls) -lt $2 ] || [ \$(cat calls) -gt $3 ]; then command $1 "\$@"; return; fi
  : > broke
  case $4 in
    after) command $1 "\$@" > /dev/null ;;
    halfway) command $1 "\$@" | head -c 4 ;;
  esac
  return 1
}
END
}

# Calls $1 with each way in which one of the tools that follow can break, once or for good.
try_every_fault() {
  try=$1 && shift
  for tool in "$@"; do
    for how in before after halfway; do
      for lasting in 0 99; do
        call=1
        while $try "$(breaking $tool $call $((call + lasting)) $how)"; [ -e broke ]; do
          call=$((call + 1))
        done
      done
    done
  done
}

# The file begins longer than the image, and with other bytes.
try_broken_upload() {
  new_file
  edit '{"op":"write","at":0,"bytes":"b2xk"},{"op":"write","at":5000000,"bytes":"b2xk"}'
  if run "$(upload_over)" "$1"; then
    check "an upload that succeeds is whole, despite $1" is_uploaded
  else
    check "an upload that fails says so, after $1" grep -q incomplete errors
    check "only a fault stops an upload" [ -e broke ]
  fi
}

# The same fault strikes two runs, and the file is different for each.
try_broken_backup() {
  for turn in 1 2; do
    last=$(cat backup.img) now="revision $(revision) of the file"
    write "$now"
    echo 0 > calls
    if run "$BACKUP" "$1"; then
      check "a backup that succeeds is whole and current, despite $1" has_backup "$now"
    else
      check "a backup that fails leaves the last one, after $1" has_backup "$last"
      check "a backup that fails says so, after $1" grep -q 'backup failed' errors
      check "only a fault stops a backup" [ -e broke ]
    fi

    check "snapshots don't pile up, after $1" [ $(snapshot_count) -le 1 ]
  done

  check "the next run works, after $1" backs_up "$now"
  check "nothing is left over, after $1" [ "$(snapshot_count) $(ls -d backup*)" = "0 backup.img" ]
}

# Ann owns the file, and Bo and Di are its writers. Each has a run that ends as if it were killed
# after the download, and so leaves a snapshot like that of a run that's still going.
try_backups_by_colleagues() {
  new_file
  write shared
  tokens="$(join bo) $TOKEN $(join di)"
  for name in bo di; do api -X PUT $FILE/members/$name --json '{"role":"writer"}'; done
  api $FILE/snapshots -o /dev/null --json '{"name":"nightly"}'
  for TOKEN in $tokens; do
    run "$BACKUP" 'curl() { [ ! -e cut ] && command curl "$@" && case "$*" in */bytes*) : > cut; esac; }'
    rm cut
  done

  left=4
  for TOKEN in $tokens; do
    check "a run deletes no snapshot but its member's own" [ $(snapshot_count) = $left ]
    check "a colleague's run isn't in the way" backs_up shared
    left=$((left - 1))
  done

  check "a snapshot that someone took by hand is kept" [ $(snapshot_count) = 1 ]
}

start DATA=example
try_example
stop

start
export TOKEN=$(join ann)
{ printf begins; fill $((4 * MIB)) '\0'; printf ends; } > disk.img
try_every_fault try_broken_upload curl wc dd base64
try_uploads
new_file
printf 'an old backup' > backup.img
try_every_fault try_broken_backup curl mktemp sync
try_broken_backup "$(breaking mv 1 1 before)"  # A rename can't be partly done.
try_backups
try_backups_by_colleagues
