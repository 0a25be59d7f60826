// How the rows of bytes that nothing has any more are found and removed.
part of contents

// How many blocks are on disk, in all files, whether or not anything still has their bytes.
pub fn Contents.block_count(self) -> Int { @blocks.count() }

pub fn Contents.needs_sweep(self, file: Str) -> Bool {
  @unswept.run_count(file) > 0 or @unswept_layers.count_under(file) > 0
}

fn unswept_key(file: Str, layer: Int) -> Text {
  if layer == base_layer { file } else { key_for(file, layer) }
}

// Notes that these bytes can be swept from their layers, and returns how many they are.
fn Contents.leave_to_sweeper(edit self, file: Str, unused: [Run]) -> Int {
  for layer, in_layer in unused.group_by(run => run.label) {
    @unswept.paint(unswept_key(file, layer), spans.joined(in_layer.map(run => run.span)), present)
    if layer != base_layer { @unswept_layers.put((file, layer), ()) }
  }

  spans.total_size(runs.spans_where(unused, _ => true))
}

// Drops the unused bytes from up to `max_blocks` blocks, and returns how many that was.
pub fn Contents.sweep(edit self, file: Str, max_blocks: Int) -> Int {
  // Nothing that a reader or a batch can see is changed.
  claim if (old self).is_valid() {
    @is_valid() and every id: Text { @is_same_for(old self, id) }
  }

  var count = @sweep_layer(file, base_layer, max_blocks)
  for (_, layer) in @unswept_layers.all().under(file).limit(max_blocks - count).keys() {
    count += @sweep_layer(file, layer, max_blocks - count)
    @unlist_if_swept(file, layer)
  }

  count
}

// It goes by the sources as they are now, since a cleared range may have been written again.
fn Contents.sweep_layer(edit self, file: Str, layer: Int, max_blocks: Int) -> Int {
  key = unswept_key(file, layer)
  var done: Offset = 0, count = 0
  while count < max_blocks {
    rest = spans.between(done, max_length) else break
    next = @unswept.find(key, rest, above: present - 1, limit: 1).first() else break
    block = @blocks.block_at(next.start)
    whole = runs.labeled([block], layer)
    used = runs.relabeled(whole, @unused(file, whole), unless_same)
    @blocks.keep_only(file, layer, block, runs.spans_where(used, _ => true))
    done = block.end
    count += 1
  }

  if spans.between(0, done) is some(swept) { @unswept.paint(key, [swept], none) }
  count
}

fn Contents.unlist_if_swept(edit self, file: Str, layer: Int) {
  if @unswept.run_count(unswept_key(file, layer)) == 0 { @unswept_layers.remove((file, layer)) }
}

// Removes up to `limit` of a deleted file's rows from each table. Returns the most that one lost.
pub fn Contents.remove_some(edit self, file: Str, limit: Int) -> Int {
  claim if (old self).is_valid() { @is_valid() }
  claim @differs_only_in(old self, file)
  claim if limit > 0 and result == 0 { @is_blank(file) }

  // Add any new table below.
  Contents {
    stretches: _,
    blocks: _,
    history: _,
    unswept: _,
    unswept_layers: _,
    layers: _,
    snapshots: _,
    overrides: _,
  } = self

  var most = max(@stretches.remove_some(file, limit), @blocks.remove_some(file, limit))
  most = max(most, max(@history.remove_some(file, limit), @layers.remove_some(file, limit)))
  max(most, max(@remove_some_unswept(file, limit), @remove_some_snapshots(file, limit)))
}

fn Contents.remove_some_unswept(edit self, file: Str, limit: Int) -> Int {
  var count = @unswept.remove_some(file, limit)
  for (_, layer) in @unswept_layers.all().under(file).limit(limit - count).keys() {
    count += @unswept.remove_some(unswept_key(file, layer), limit - count)
    @unlist_if_swept(file, layer)
  }

  count
}

// The list goes last, since the overrides are found by it.
fn Contents.remove_some_snapshots(edit self, file: Str, limit: Int) -> Int {
  var count = 0
  for snapshot in @snapshots_of(file) {
    count += @overrides.remove_some(key_for(file, snapshot.version.number), limit - count)
  }

  if count < limit { @snapshots.remove(file) }
  count
}
