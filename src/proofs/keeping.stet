// Lemmas about what the snapshots keep when the file is edited, or one is taken or deleted.
part of contents

// The file's sources have moved, and its snapshots' haven't.
proof fn moving_keeps_what_is_held(
  was: Contents,
  now: Contents,
  file: Str,
  before: Summary,
  writable: Int,
) {
  require was.is_valid(),
    now.is_valid(),
    was.adds_up_to(file, before),
    was.is_writable(file, writable)
  require now.listed(file) == was.listed(file),
    every number: Int, at: Int {
      if was.is_snapshot(file, number) {
        now.source(file, number, at) == was.source(file, number, at)
      }
    }

  require every at: Int {
    source = now.own_source(file, at)
    source == was.own_source(file, at)
      or source == hole
      or source == writable
      or was.is_held(file, source, at)
  }

  claim every at: Int {
    (left, taken) = (was.own_source(file, at), now.own_source(file, at))
    now.count_kept_at(file, at) - was.count_kept_at(file, at)
      == if left == taken {
        0
      } else {
        Int(left != hole and now.is_override(file, left, at))
          - Int(taken != hole and taken != writable)
      }
  } by {
    overrides_are_held(now, file)
    prove every source: Int {
      now.is_held(file, source, at) == was.is_held(file, source, at)
    }

    two_layers_move(was, now, file, at, was.own_source(file, at), now.own_source(file, at))
  }
}

proof fn taking_changes_no_source(was: Contents, now: Contents, file: Str, number: Int) {
  require was.is_valid(),
    now.is_valid(),
    identical(now, Contents { ..was, snapshots: now.snapshots })
  require 0 < number < current,
    every it: Int {
      if was.is_snapshot(file, it) { it < number }
    }

  claim every it: Int, at: Int { now.source(file, it, at) == was.source(file, it, at) }
  claim every at: Int { now.source(file, number, at) == was.own_source(file, at) }
  claim now.count_kept(file) == was.count_kept(file)
    and now.count_occupied(file) == was.count_occupied(file)

  older_sources_agree(was, now, file, current)
  gap_has_no_overrides(was, file, number, current)
  overrides_are_held(was, file)
  overrides_are_held(now, file)
  prove every at: Int { now.count_kept_at(file, at) == was.count_kept_at(file, at) } by {
    two_layers_move(was, now, file, at, hole, hole)
  }
}

// Wherever a snapshot has an override, the `older` one is now compared with the version after it.
spec fn Contents.has_handed_on(self, was: Contents, file: Str, number: Int, older: Int?) -> Bool {
  every it: Int, at: Int {
    @override_at(file, it, at)
      == if older == some(it) and was.override_at(file, number, at) is not none {
        unless_same(was.source(file, it, at), was.source(file, number + 1, at))
      } else {
        was.override_at(file, it, at)
      }
  }
}

// The file has lost just this snapshot. Where that had no override, its source is still in use.
spec fn Contents.has_unlinked(self, was: Contents, file: Str, number: Int) -> Bool {
  (every it: Int {
    @is_snapshot(file, it) == (was.is_snapshot(file, it) and it != number)
  })
    and (every it: Int, at: Int {
      if @is_snapshot(file, it) { @source(file, it, at) == was.source(file, it, at) }
    })
    and every at: Int {
      source = was.source(file, number, at)
      @own_source(file, at) == was.own_source(file, at)
        and if was.override_at(file, number, at) is some(own) {
          source == own
        } else {
          source == was.own_source(file, at) or @is_held(file, source, at)
        }
    }
}

proof fn unlinking_changes_no_source(
  was: Contents,
  merged: Contents,
  now: Contents,
  file: Str,
  number: Int,
  older: Int?,
) {
  require was.has_valid_sources(), now.has_valid_sources(), was.is_snapshot(file, number)
  require older is none or (older is some(it) and it < number and was.is_snapshot(file, it))
  require every it: Int {
    if it < number and was.is_snapshot(file, it) { older is some(previous) and it <= previous }
  }

  require every it: Int {
    now.is_snapshot(file, it) == (was.is_snapshot(file, it) and it != number)
  }

  require every at: Int { now.own_source(file, at) == was.own_source(file, at) }
  require merged.has_handed_on(was, file, number, older),
    every it: Int, at: Int {
      now.override_at(file, it, at)
        == if it == number { none } else { merged.override_at(file, it, at) }
    }

  claim now.has_unlinked(was, file, number)

  prove every it: Int, at: Int {
    if number < it <= current { now.source(file, it, at) == was.source(file, it, at) }
  } by {
    sources_agree_from(was, now, file, it, current, at)
  }

  inherits_from(was, file, number, number + 1)
  if older is some(previous) {
    inherits_from(was, file, previous, number)
    inherits_from(now, file, previous, number + 1)
    older_sources_agree(was, now, file, previous)
  }

  overrides_are_held(now, file)
  prove every at: Int {
    was.override_at(file, number, at) is not none
      or was.source(file, number, at) == now.source(file, number + 1, at)
  }
}

proof fn deleting_frees_overrides(
  was: Contents,
  now: Contents,
  file: Str,
  number: Int,
  freed: [Span],
) {
  require was.is_snapshot(file, number), now.has_unlinked(was, file, number), spans.are_apart(freed)
  require every at: Int { hole <= was.source(file, number, at) < current }
  require every at: Int {
    spans.covers(freed, at)
      == (was.override_at(file, number, at) is some(source)
        and source != hole
        and source != now.own_source(file, at)
        and not now.is_held(file, source, at))
  }

  claim now.count_kept(file) == was.count_kept(file) - freed.sum(it => it.size())
  claim now.count_occupied(file) == was.count_occupied(file)

  prove every at: Int {
    now.count_kept_at(file, at) - was.count_kept_at(file, at) == -Int(spans.covers(freed, at))
  } by {
    two_layers_move(was, now, file, at, was.override_at(file, number, at) else hole, hole)
  }

  kept_count_moves(was, now, file, [], freed, [])
  prove every at: Int {
    now.is_occupied(file, at) == (now.own_source(file, at) != hole)
  }
}
