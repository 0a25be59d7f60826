// How the rows of bytes that nothing has any more are found and removed.
part of contents

// How many blocks are on disk, in all files, whether or not anything still has their bytes.
pub fn Contents.block_count(self) -> Int { @blocks.count() }

// The base layer is never in `unswept_layers`, and its key in `unswept` is the file's id.
pub fn Contents.needs_sweep(self, file: Str) -> Bool {
  @unswept.run_count(file) > 0 or @unswept_layers.count_under(file) > 0
}

// Data from before snapshots has the base layer's ranges under the file's id alone.
fn unswept_key(file: Str, layer: Int) -> Text {
  if layer == base_layer { file } else { key_for(file, layer) }
}

// Notes that these bytes can be swept from their layers. It goes by whole blocks, as the sweeper
// does, so millions of scattered bytes take few ranges.
fn Contents.leave_to_sweeper(edit self, file: Str, unused: [Run]) {
  claim identical(self, Contents { ..old self, unswept: @unswept, unswept_layers: @unswept_layers })
  claim if (old @unswept).is_valid() { @unswept.is_valid() }

  for layer, in_layer in unused.group_by(run => run.label) {
    targets = spans.joined(in_layer.map(run => @blocks.whole_blocks(run.span)))
    @unswept.paint(unswept_key(file, layer), targets, present)
    if layer != base_layer { @unswept_layers.put((file, layer), ()) }
  }
}

// Drops the unused bytes from up to `max_blocks` blocks, and returns how many that was.
pub fn Contents.sweep(edit self, file: Str, max_blocks: Int) -> Int {
  // Nothing that a reader or a batch can see is changed.
  claim if (old self).is_valid() {
    @is_valid() and every id: Text { @is_same_for(old self, id) }
  }

  spec was = old self
  var count = @sweep_layer(file, base_layer, max_blocks)
  for (_, layer) in @unswept_layers.all().under(file).limit(max_blocks - count).keys() {
    invariant identical(self, Contents {
      ..was,
      blocks: @blocks,
      unswept: @unswept,
      unswept_layers: @unswept_layers,
    })

    invariant if was.is_valid() {
      @blocks.is_valid() and @unswept.is_valid() and every id: Text { was.is_kept_by(@blocks, id) }
    }

    count += @sweep_layer(file, layer, max_blocks - count)
    @unlist_if_swept(file, layer)
  }

  prove every id: Text {
    if was.is_valid() { @has_same_bytes(was, id) }
  } by {
    used_bytes_agree(was, self, id)
  }

  count
}

// It goes by the sources as they are now, since a cleared range may have been written again.
fn Contents.sweep_layer(edit self, file: Str, layer: Int, max_blocks: Int) -> Int {
  spec was = old self
  claim identical(self, Contents { ..was, blocks: @blocks, unswept: @unswept })
  claim if was.is_valid() {
    @blocks.is_valid() and @unswept.is_valid() and every id: Text { was.is_kept_by(@blocks, id) }
  }

  key = unswept_key(file, layer)
  var done: Offset = 0, count = 0
  while count < max_blocks {
    invariant identical(self, Contents { ..was, blocks: @blocks })
    invariant if was.is_valid() {
      @blocks.is_valid() and every id: Text { was.is_kept_by(@blocks, id) }
    }

    prove @has_same_sources(was, file)
    rest = spans.between(done, max_length) else break
    next = @unswept.find(key, rest, above: absent, limit: 1).first() else break
    block = @blocks.block_at(next.start)
    whole = runs.labeled([block], layer)
    used = runs.relabeled(whole, @unused(file, whole), unless_same)
    kept = runs.spans_where(used, _ => true)
    proof if was.is_valid() {
      prove @is_valid()
      overrides_are_held(self, file)
      prove every at: Int {
        if block.has(at)
            and (layer == was.own_source(file, at) or was.is_override(file, layer, at))
            and layer != hole {
          spans.covers(kept, at)
        }
      } by {
        prove @own_source(file, at) == was.own_source(file, at)
        prove @is_override(file, layer, at) == was.is_override(file, layer, at)
      }
    }

    @blocks.keep_only(file, layer, block, kept)
    done = block.end
    count += 1
  }

  if spans.between(0, done) is some(swept) { @unswept.erase(key, [swept]) }
  count
}

fn Contents.unlist_if_swept(edit self, file: Str, layer: Int) {
  if @unswept.run_count(unswept_key(file, layer)) == 0 { @unswept_layers.remove((file, layer)) }
}

// Removes up to `limit` of a deleted file's rows from each table. Returns the most that one lost.
pub fn Contents.remove_some(edit self, file: Str, limit: Int) -> Int {
  claim if (old self).is_valid() { @is_valid() }
  claim if (old self).is_valid() { @differs_only_in(old self, file) }
  claim if (old self).is_valid() and limit > 0 and result == 0 { @is_blank(file) }

  // Add any new table below.
  Contents {
    stretches: _,
    blocks: _,
    history: _,
    unswept: _,
    unswept_layers: _,
    layers: _,
    snapshots: _,
    overrides: _,
  } = self

  var most = max(@remove_some_snapshots(file, limit), @remove_some_unswept(file, limit))
  most = max(most, max(@stretches.remove_some(file, limit), @blocks.remove_some(file, limit)))
  most = max(most, max(@history.remove_some(file, limit), @layers.remove_some(file, limit)))
  prove every id: Text {
    if (old self).is_valid() and id != file { @has_same_bytes(old self, id) }
  } by {
    used_bytes_agree(old self, self, id)
  }

  most
}

fn Contents.remove_some_unswept(edit self, file: Str, limit: Int) -> Int {
  claim identical(self, Contents { ..old self, unswept: @unswept, unswept_layers: @unswept_layers })
  claim if (old @unswept).is_valid() { @unswept.is_valid() }

  var count = @unswept.remove_some(file, limit)
  for (_, layer) in @unswept_layers.all().under(file).limit(limit - count).keys() {
    count += @unswept.remove_some(unswept_key(file, layer), limit - count)
    @unlist_if_swept(file, layer)
  }

  count
}

// The list goes last, since the overrides are found by it.
fn Contents.remove_some_snapshots(edit self, file: Str, limit: Int) -> Int {
  spec was = old self
  claim identical(self, Contents { ..was, snapshots: @snapshots, overrides: @overrides })
  claim result >= 0 and (result >= limit or @listed(file).is_empty())
  claim if was.has_valid_sources() {
    @has_valid_sources() and every id: Text { id == file or @has_same_sources(was, id) }
  }

  var count = 0
  for done, snapshot in @snapshots_of(file) {
    invariant identical(self, Contents { ..was, overrides: @overrides }) and count >= 0
    invariant if was.has_valid_sources() {
      @overrides.is_valid() and every id: Text, number: Int, at: Int {
        @override_at(id, number, at) == was.override_at(id, number, at)
          or (id == file and @override_at(id, number, at) is none)
      }
    }

    invariant if was.has_valid_sources() and count < limit {
      every i in 0..done {
        every at: Int {
          @override_at(file, was.listed(file)[i].version.number, at) is none
        }
      }
    }

    count += @remove_overrides(file, snapshot.version.number, limit - count)
  }

  if count < limit { @snapshots.remove(file) }
  count
}

fn Contents.remove_overrides(edit self, file: Str, number: Int, limit: Int) -> Int {
  spec was = old self
  claim identical(self, Contents { ..was, overrides: @overrides }) and 0 <= result <= 1 << 56
  claim if was.overrides.is_valid() {
    @overrides.is_valid() and every id: Text, it: Int, at: Int {
      if id == file and it == number {
        @override_at(id, it, at) is none
          or (result >= limit and @override_at(id, it, at) == was.override_at(id, it, at))
      } else {
        @override_at(id, it, at) == was.override_at(id, it, at)
      }
    }
  }

  @overrides.remove_some(key_for(file, number), limit)
}
