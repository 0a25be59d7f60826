// That the disk lets go of the bytes that nothing has any more, and of no others.
import tasks
import server/scenarios { wait }
import /src/main { with_server }
import ./helpers {
  bytes_of, clear, delete_snapshot, fetch, is_still_on_disk, new_file, new_member, resize, send,
  take_snapshot, used, write,
}

with scenarios

test "the disk lets go of bytes that are cleared, cut off or deleted" {
  with_server(() => {
    ann = new_member("ann")
    file = new_file(ann)
    _ = send(ann, file, 0, [write(0, "kept"), write(10, "no longer wanted")])
    expect is_still_on_disk("no longer wanted")

    if each(some(clear(10, 99)), some(resize(10)), none) is some(freeing) {
      expect send(ann, file, 1, [freeing]).status() == 200
    } else {
      expect ann.delete(file).status() == 204
    }

    expect not is_still_on_disk("no longer wanted")
  })
}

test "the disk keeps a snapshot's bytes until the last one that has them is deleted" {
  with_server(() => {
    ann = new_member("ann")
    file = new_file(ann)
    if each(true, false) { _ = take_snapshot(ann, file, "empty") }
    _ = send(ann, file, 0, [write(0, "kept"), write(10, "no longer wanted")])
    for name in ["one", "two"] { _ = take_snapshot(ann, file, name) }
    _ = send(ann, file, 1, [each(clear(10, 99), write(10, "x".repeat(20)))])
    _ = delete_snapshot(ann, file, "two")
    expect is_still_on_disk("no longer wanted")

    expect ann.delete(each("{file}/snapshots/one", "{file}")).status() == 204
    expect not is_still_on_disk("no longer wanted")
  })
}

test "while the sweeper is behind, any batch does some of its work" {
  with_server(() => {
    (ann, bo) = (new_member("ann"), new_member("bo"))
    (file, other) = (new_file(ann), new_file(bo))
    _ = send(ann, file, 0, List.filled_by(1_000, i => write(i << 20, "x")))
    _ = send(ann, file, 1, [write(1 << 40, "no longer wanted")])
    _ = send(ann, file, 2, [resize(0)])
    scenarios.move_clock(-240h)  // The sweeper's next step is now days away.
    expect is_still_on_disk("no longer wanted")

    expect send(bo, other, 0, [each(write(0, "x"), clear(0, 1))]).status() == 200
    expect not is_still_on_disk("no longer wanted")
  })
}

test "whatever fails while the sweeper runs, it takes only cleared bytes" {
  with_server(() => {
    ann = new_member("ann")
    file = new_file(ann)
    _ = send(ann, file, 0, [write(0, "abcd")])
    simulate(() => {
      _ = send(ann, file, 1, [clear(1, 4)])
      _ = send(ann, file, 2, [write(2, "x")])
      wait(1s)
    })

    wait(1s)
    reply = ann.get("{file}/bytes")
    expect (reply.header("x-revision") + reply.body) is "1abcd" | "2a\0\0\0" | "3a\0x\0"
  })
}

test "writers who sweep at the same time take only cleared bytes" {
  with_server(() => {
    ann = new_member("ann")
    file = new_file(ann)
    _ = send(ann, file, 0, List.filled_by(600, i => write(i << 14, "ab")))
    _ = send(ann, file, 1, [clear(1, 599 << 14)])
    statuses = simulate(only: [], () => tasks.map_index(3, i => {
      at = (500 + i) << 14
      send(ann, file, 2, [write(at, "xyz"), clear(at + 1, at + 2)]).status()
    }))

    wait(1s)
    expect statuses == [200, 200, 200] and used(ann) == 9
    for i in 500..503 {
      expect fetch(ann, file, "{i << 14}-{(i << 14) + 3}").body == "x\0z\0"
    }
  })
}

test "two writers race each other and the sweeper in one block" {
  with_server(() => {
    ann = new_member("ann")
    file = new_file(ann)
    simulate(only: [], () => {
      _ = tasks.map_index(2, i => {
        base = send(ann, file, 0, [write(3 * i, "abc"), clear(3 * i, 3 * i + 2)]).int_at("revision")
        send(ann, file, base, [write(3 * i, "x")]).status()
      })
    })

    wait(1s)
    expect bytes_of(ann, file) == "x\0cx\0c" and used(ann) == 4
  })
}
