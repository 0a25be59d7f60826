// Lemmas about how a snapshot's sources follow from the overrides.
part of contents

spec fn Contents.is_override(self, file: Str, source: Int, at: Int) -> Bool {
  any number: Int { @override_at(file, number, at) == some(source) }
}

// `blocks` has every byte that the file or its snapshots have here.
spec fn Contents.is_kept_by(self, blocks: Blocks, file: Str) -> Bool {
  every layer: Int, at: Int {
    if layer != hole and (layer == @own_source(file, at) or @is_override(file, layer, at)) {
      blocks.byte(file, layer, at) == @blocks.byte(file, layer, at)
    }
  }
}

// It's none for an id so long that no text could hold its key.
spec fn key_of(file: Str, number: Int) -> Text? {
  opaque
  key = signed_decimal(number) + ['/'] + file.bytes
  if key.size <= 1 << 48 and is_utf8(key) { key } else { none }
}

proof fn keys_differ(file: Str, number: Int, other_file: Str, other_number: Int) {
  about key_of(file, number), key_of(other_file, other_number)

  claim if key_of(file, number) is some(key) and key_of(other_file, other_number) == some(key) {
    file == other_file and number == other_number
  }
}

proof fn gap_has_no_overrides(contents: Contents, file: Str, start: Int, end: Int) {
  require contents.has_valid_sources(), Int.min_value() <= start <= end <= Int.max_value()
  require every number: Int {
    if start <= number < end { not contents.is_snapshot(file, number) }
  }

  claim every at: Int {
    contents.first_override(file, start, at) == contents.first_override(file, end, at)
  }

  decreases end - start

  if start < end { gap_has_no_overrides(contents, file, start + 1, end) }
}

// Where a snapshot has no override, it has the next version's source.
proof fn inherits_from(contents: Contents, file: Str, number: Int, next: Int) {
  require contents.has_valid_sources(), 0 <= number < next <= current
  require every it: Int {
    if number < it < next { not contents.is_snapshot(file, it) }
  }

  claim every at: Int {
    contents.source(file, number, at)
      == (contents.override_at(file, number, at) else contents.source(file, next, at))
  }

  gap_has_no_overrides(contents, file, number + 1, next)
}

proof fn sources_agree_from(
  was: Contents,
  now: Contents,
  file: Str,
  start: Int,
  end: Int,
  at: Int,
) {
  require Int.min_value() <= start <= end <= current,
    now.source(file, end, at) == was.source(file, end, at)
  require every number: Int {
    if start <= number < end {
      now.override_at(file, number, at) == was.override_at(file, number, at)
    }
  }

  claim now.source(file, start, at) == was.source(file, start, at)
  decreases end - start

  if start < end { sources_agree_from(was, now, file, start + 1, end, at) }
}

// If one version has its old sources, so do the older ones whose overrides haven't changed.
proof fn older_sources_agree(was: Contents, now: Contents, file: Str, end: Int) {
  require end <= current, every at: Int { now.source(file, end, at) == was.source(file, end, at) }
  require every number: Int, at: Int {
    if number < end {
      now.override_at(file, number, at) == was.override_at(file, number, at)
    }
  }

  claim every number: Int, at: Int {
    if number <= end { now.source(file, number, at) == was.source(file, number, at) }
  } by {
    sources_agree_from(was, now, file, number, end, at)
  }
}

// Apart from the file's own, the sources that snapshots have are just their overrides.
proof fn overrides_are_held(contents: Contents, file: Str) {
  require contents.has_valid_sources()
  claim every source: Int, at: Int {
    if source != contents.own_source(file, at) {
      contents.is_held(file, source, at) == contents.is_override(file, source, at)
    }
  }
}

// A file reads the same if the blocks still have each byte that it or a snapshot has.
proof fn used_bytes_agree(was: Contents, now: Contents, file: Str) {
  require now.has_same_sources(was, file), was.is_kept_by(now.blocks, file)
  claim now.has_same_bytes(was, file)

  prove every number: Int, at: Int { now.source(file, number, at) == was.source(file, number, at) }
}
