// The lists of a file's occupied stretches and of its changed ranges (rule 6).
import server/scenarios
import /src/main { with_server }
import ./helpers { clear, new_file, new_member, resize, send, write }

with scenarios

test "a reader jumps from one stretch to the next" {
  with_server(() => {
    ann = new_member("ann")
    file = new_file(ann)
    done = send(ann, file, 0, [write(10, "abc"), write(13, "de"), write(1_000_000_000_000, "z")])
    expect done.body == `{"revision":1,"length":1000000000001,"occupied":6}`
    expect ann.get(file).int_at("occupied") == 6

    first = ann.get("{file}/stretches?limit=1")
    expect first.json_at("stretches") == `[{"start":10,"end":15}]`
    expect first.int_at("next") == 1_000_000_000_000
    expect ann.get("{file}/stretches?from=12").int_at("stretches.0.start") == 12

    last = ann.get("{file}/stretches?from=15&limit=1")
    expect last.int_at("stretches.0.start") == 1_000_000_000_000 and last.json_at("next") == "null"
    expect ann.get("{file}/stretches?from=1000000000001").json_at("stretches") == "[]"
  })
}

test "a reader can go on from the last byte of the longest file" {
  with_server(() => {
    ann = new_member("ann")
    file = new_file(ann)
    _ = send(ann, file, 0, [write((1 << 53) - 2, "z")])
    end = ann.get("{file}/stretches?limit=1").int_at("stretches.0.end")

    for (route, list) in [("stretches?", "stretches"), ("changes?since=0&", "ranges")] {
      rest = ann.get("{file}/{route}from={end}")
      expect rest.status() == 200 and rest.json_at(list) == "[]" and rest.json_at("next") == "null"
      expect ann.get("{file}/{route}from={end + 1}").status() == 400
    }

    expect ann.get("{file}/changes?since=2&from={end}").text_at("error") == "unknown_revision"
  })
}

test "a reader asks what has changed" {
  with_server(() => {
    ann = new_member("ann")
    file = new_file(ann)
    _ = send(ann, file, 0, [write(0, "abcdef"), resize(100)])
    _ = send(ann, file, 1, [clear(4, 50), resize(90)])
    _ = send(ann, file, 2, [write(3, "x")])

    reply = ann.get("{file}/changes?since=1")
    expect reply.json_at("ranges") == `[{"start":3,"end":6},{"start":90,"end":100}]`
    expect reply.json_at("length_changed") == "true" and reply.int_at("length") == 90
    expect ann.get("{file}/changes?since=1&limit=1").int_at("next") == 90
    expect ann.get("{file}/changes?since=1&from=90").int_at("ranges.size") == 1
    expect ann.get("{file}/changes?since=2").json_at("length_changed") == "false"
    expect ann.get("{file}/changes?since=3").json_at("ranges") == "[]"
    expect ann.get("{file}/changes?since=4").text_at("error") == "unknown_revision"
  })
}
