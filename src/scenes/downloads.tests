// Fetching the bytes of a file or a snapshot, while others edit it (rules 1, 6 and 10).
import tasks
import server/scenarios { TestClient, as_user, set_disk_fault, wait, write_bytes }
import /src/main { with_server }
import ./helpers {
  Team, bytes_of, clear, delete_snapshot, fetch, join, new_file, new_member, resize, send, share,
  take_snapshot, team_with_text, write, zeros,
}

with scenarios

test "a reader fetches a whole file, or any range of it" {
  with_server(() => {
    ann = new_member("ann")
    file = new_file(ann)
    empty = ann.get("{file}/bytes")
    expect empty.status() == 200 and empty.body == "" and empty.header("x-revision") == "0"

    _ = send(ann, file, 0, [write(2, "abcd"), clear(3, 4)])
    expect bytes_of(ann, file) == "\0\0a\0cd"
    expect ann.with_header("if-none-match", `"1"`).get("{file}/bytes").status() == 304

    _ = send(ann, file, 1, [resize(5), write(1_000_000_000_000, "xyz")])
    expect fetch(ann, file, "4-6").body == "c\0\0"
    tail = fetch(ann, file, "999999999999-2000000000000")
    expect tail.status() == 206 and tail.body == "\0xyz" and tail.header("x-revision") == "2"
    expect tail.header("content-range") == "bytes 999999999999-1000000000002/1000000000003"
    expect fetch(ann, file, "1000000000003-").status() == 416
    expect fetch(ann.with_header("if-match", `"1"`), file, "4-6").status() == 412
  })
}

test "a Range can count from the end, and one that's malformed or has parts gets the whole file" {
  with_server(() => {
    Team { ann, file, .. } = team_with_text()
    ending = fetch(ann, file, "-2")
    expect ending.status() == 206 and ending.body == "ef"
    for range in ["0-1,4-5", "x"] {
      whole = fetch(ann, file, range)
      expect whole.status() == 200 and whole.body == "abcdef"
    }
  })
}

test "a long download is all of one revision, or it's cut short" {
  with_server(() => {
    ann = new_member("ann")
    file = new_file(ann)
    last = 2 << 20
    _ = send(ann, file, 0, [write(0, "1"), write(last, "1")])
    (reply, _) = simulate(
      only: [],
      () => tasks.all(
        () => ann.get("{file}/bytes"),
        () => send(ann, file, 1, [write(0, "2"), write(last, "2")]),
      ),
    )

    if reply.end is :status(200) {
      digit = reply.header("x-revision")
      expect reply.body == digit + zeros(last - 1) + digit
    }

    expect bytes_of(ann, file) == "2" + "\0".repeat(last - 1) + "2"
  })
}

// Bo downloads Ann's file, whose first and last bytes are "<" and ">". He stops reading while she
// does `meanwhile`. Returns how the download ends, or none if it's cut short. Given a name, she
// first takes a snapshot, and he downloads that.
fn end_of_stalled_download(snapshot: Str?, meanwhile: fn(TestClient, Str, Int)) -> u8? {
  joined = join("bo")
  (ann, bo) = (new_member("ann"), as_user("bo").with_login(joined))
  (file, last) = (new_file(ann), 4 << 20)
  _ = send(ann, file, 0, [write(0, "<"), write(last, ">")])
  _ = share(ann, file, "bo", "reader")

  headers = "host: 127.0.0.1\r\nauthorization: Bearer {joined.text_at("token")}\r\n"
  if snapshot is some(name) { _ = take_snapshot(ann, file, name) }
  query = snapshot.map(name => "?snapshot={name}") else ""
  get = "GET {file}/bytes{query} HTTP/1.1\r\n{headers}\r\n"

  // A test client reads all that's ready, so the download is queued behind a slow save.
  save = "DELETE {new_file(bo)} HTTP/1.1\r\n{headers}\r\n"
  set_disk_fault(:slow(1s))
  expect write_bytes("slow", save + get, 1ms).bytes().is_empty()
  set_disk_fault(:ok)
  wait(5s)

  meanwhile(ann, file, last)
  received = write_bytes("slow", "", 10s).bytes()
  download = received.cut_bytes("200 OK").1 else panic("the download didn't begin")
  body = download.cut_bytes("\r\n\r\n").1 else panic("its headers don't end")
  expect body.first() == '<'
  body.get(last)
}

test "a long download isn't disturbed by writes to what it has sent, or past its end" {
  with_server(() => {
    ending = end_of_stalled_download(none, (ann, file, last) => {
      expect send(ann, file, 1, [write(0, "x"), write(last + 1, "x")]).status() == 200
    })

    expect ending == '>'
  })
}

test "a long download is cut short if the rest of it changes" {
  with_server(() => {
    ending = end_of_stalled_download(none, (ann, file, last) => {
      expect send(ann, file, 1, [each(write(last, "x"), clear(last, last + 1), resize(9))]).status()
        == 200
    })

    expect ending is none
  })
}

test "a long download is cut short if its reader is removed, or the file is deleted" {
  with_server(() => {
    ending = end_of_stalled_download(none, (ann, file, _) => {
      expect ann.delete(each("{file}/members/bo", "{file}")).status() == 204
    })

    expect ending is none
  })
}

test "a long download of a snapshot isn't disturbed by any edit" {
  with_server(() => {
    ending = end_of_stalled_download("one", (ann, file, last) => {
      expect send(ann, file, 1, [each(write(last, "x"), clear(last, last + 1), resize(0))]).status()
        == 200
    })

    expect ending == '>'
  })
}

test "a long download of a snapshot is cut short if its reader is removed, or the file is deleted" {
  with_server(() => {
    ending = end_of_stalled_download("one", (ann, file, _) => {
      expect ann.delete(each("{file}/members/bo", "{file}")).status() == 204
    })

    expect ending is none
  })
}

test "a long download of a snapshot is cut short if it's deleted, even if its name is used again" {
  with_server(() => {
    deleted = each("one", "two")
    ending = end_of_stalled_download("one", (ann, file, last) => {
      _ = send(ann, file, 1, [write(last, "x")])
      _ = take_snapshot(ann, file, "two")
      expect delete_snapshot(ann, file, deleted).status() == 204
      expect take_snapshot(ann, file, deleted).status() == 201
    })

    expect if deleted == "one" { ending is none } else { ending == '>' }
  })
}
