// Lists, deletes, restores and cuts off a file after three million edits under a snapshot.
// README.md says how to run this.
import error
import exec
import io
import system { Setting }
import tasks
import web
import /src/batch { Resize, Write }
import /src/spans { Span }
import /test/helpers/driver {
  change, check, delete_snapshot, details, emptying, fetch, fill, join, kill, new_file, restore,
  scatter, start, stop, Stretches, take_snapshot, used, write_byte,
}

const edited = Span { start: 1 << 40, end: (1 << 40) + 384_000_000 }
const edits = 3_000_000

// Calls `job` with a server on a new copy of the folder "edited". What it did has to outlast a
// kill.
fn on_a_copy(api: web.Client, id: Str, memory: Setting, job: fn() fails error.Error) {
  _ = exec.output("cp -R edited data", timeout: 5m)
  var server = start([exec.EnvVar { name: "STET_MEMORY", value: memory }])
  job()
  done = details(api, id)

  kill(server)
  server = start()
  check(details(api, id) == done, "it survives a kill")
  stop(server, time_allowed: 60s)
  io.remove_tree("data")
}

fn check_cost(api: web.Client, id: Str, kept: Int, total: Int) {
  check(details(api, id).kept == kept and used(api) == total, "the charges are right")
}

fn check_begins(api: web.Client, id: Str, text: Str) {
  check(fetch(api, id, "{edited.start}-{edited.start + 1}") == text, "the bytes are right")
}

fn check_listed(api: web.Client, id: Str, name: Str) {
  page = api.get_json<Stretches>("/files/{id}/stretches?snapshot={name}&limit=1")
  check(page.stretches == [edited] and page.next is none, "the snapshot has one stretch")
}

fn try_each_job(api: web.Client, id: Str) {
  on_a_copy(api, id, memory: "2G", () => {
    check_listed(api, id, "s")
    delete_snapshot(api, id, "s")
    check_cost(api, id, kept: 0, total: edited.size())
    check_begins(api, id, "ba")
  })

  on_a_copy(api, id, memory: "2G", () => {
    _ = restore(api, id, "s")
    check_cost(api, id, kept: 0, total: edited.size())
    check_begins(api, id, "aa")
  })

  on_a_copy(api, id, memory: "2G", () => {
    change(api, id, [emptying])
    check_cost(api, id, kept: edited.size(), total: edited.size())
    delete_snapshot(api, id, "s")
    check_cost(api, id, kept: 0, total: 0)
  })
}

// A snapshot from after the edits is itself finely divided, so emptying the file saves twice as
// much.
fn try_with_later_snapshot(api: web.Client, id: Str) {
  on_a_copy(api, id, memory: "4G", () => {
    take_snapshot(api, id, "t")
    change(api, id, [emptying])
    for name in ["s", "t"] { check_listed(api, id, name) }
    for (name, text) in [("t", "ba"), ("s", "aa")] {
      _ = restore(api, id, name)
      check_begins(api, id, text)
    }

    change(api, id, [emptying])
    delete_snapshot(api, id, "t")
    check_cost(api, id, kept: edited.size(), total: edited.size())
  })
}

// The store treats a long change differently once others are waiting for it.
fn try_beside_a_writer(api: web.Client, id: Str) {
  on_a_copy(api, id, memory: "2G", () => {
    other = new_file(api)
    _ = tasks.all(
      () => restore(api, id, "s"),
      () => {
        while details(api, id).kept > 0 { change(api, other, [write_byte(0)]) }
      },
    )

    check_begins(api, id, "aa")
  })
}

// README.md's steps, on a server with too little memory to do these jobs at once.
fn try_in_parts(api: web.Client, id: Str) {
  part = edited.size() / 30
  on_a_copy(api, id, memory: "256M", () => {
    before = details(api, id)
    check(is_refused(() => delete_snapshot(api, id, "s")), "the deletion is refused")
    check(is_refused(() => { _ = restore(api, id, "s") }), "the restore is refused")
    check(is_refused(() => change(api, id, [emptying])), "the resize is refused")
    check(details(api, id) == before, "they change nothing")
    check_listed(api, id, "s")

    for done in 1..=30 {
      change(api, id, [:resize(Resize { length: edited.end - done * part })])
    }

    change(api, id, [emptying])
    _ = restore(api, id, "s")
    check_cost(api, id, kept: 0, total: edited.size())
    check_begins(api, id, "aa")
  })

  on_a_copy(api, id, memory: "256M", () => {
    for at in edited.start..edited.end by 4 << 20 {
      bytes = fetch(api, id, "{at}-{at + (4 << 20) - 1}")
      change(api, id, [:write(Write { at, bytes })])
    }

    delete_snapshot(api, id, "s")
    check_cost(api, id, kept: 0, total: edited.size())
    check_begins(api, id, "ba")
  })
}

fn is_refused(job: fn() fails error.Error) -> Bool {
  job() catch _ { return true }
  false
}

fn main() {
  server = start()
  api = join()
  id = new_file(api)
  fill(api, id, edited.start, edited.size())
  take_snapshot(api, id, "s")
  scatter(api, id, edited.start, stride: 128, count: edits)
  check_cost(api, id, kept: edits, total: edited.size() + edits)
  stop(server, time_allowed: 60s)
  io.rename("data", "edited")

  try_each_job(api, id)
  try_with_later_snapshot(api, id)
  try_beside_a_writer(api, id)
  try_in_parts(api, id)
}
