// Lists, deletes, restores and cuts off a file after three million edits under a snapshot.
// README.md says how to run this.
import error
import exec
import io
import web
import /src/spans { Span }
import /test/driver {
  change, check, delete_snapshot, details, emptying, fetch, fill, join, new_file, restore, scatter,
  start, Stretches, take_snapshot, used,
}

const edited = Span { start: 1 << 40, end: (1 << 40) + 384_000_000 }
const edits = 3_000_000

fn stop(server: exec.Child) {
  check(exec.stop(server, :term, 60s) is :exited(0), "the server stops cleanly")
}

// Calls `job` with a server on a new copy of the folder "edited".
fn on_a_copy(job: fn() fails error.Error) {
  _ = exec.output("cp -R edited data", timeout: 5m)
  server = start()
  job()
  stop(server)
  io.remove_tree("data")
}

fn check_cost(api: web.Client, id: Str, kept: Int, total: Int) {
  check(details(api, id).kept == kept and used(api) == total, "the charges are right")
}

fn check_begins(api: web.Client, id: Str, text: Str) {
  check(fetch(api, id, "{edited.start}-{edited.start + 1}") == text, "the bytes are right")
}

fn check_listed(api: web.Client, id: Str, name: Str) {
  page = api.get_json<Stretches>("/files/{id}/stretches?snapshot={name}&limit=1")
  check(page.stretches == [edited] and page.next is none, "the snapshot has one stretch")
}

fn try_each_job(api: web.Client, id: Str) {
  on_a_copy(() => {
    check_listed(api, id, "s")
    delete_snapshot(api, id, "s")
    check_cost(api, id, kept: 0, total: edited.size())
    check_begins(api, id, "ba")
  })

  on_a_copy(() => {
    _ = restore(api, id, "s")
    check_cost(api, id, kept: 0, total: edited.size())
    check_begins(api, id, "aa")
  })

  on_a_copy(() => {
    change(api, id, [emptying])
    check_cost(api, id, kept: edited.size(), total: edited.size())
    delete_snapshot(api, id, "s")
    check_cost(api, id, kept: 0, total: 0)
  })
}

fn main() {
  server = start()
  api = join()
  id = new_file(api)
  fill(api, id, edited.start, edited.size())
  take_snapshot(api, id, "s")
  scatter(api, id, edited.start, stride: 128, count: edits)
  check_cost(api, id, kept: edits, total: edited.size() + edits)
  stop(server)
  io.rename("data", "edited")

  try_each_job(api, id)
}
