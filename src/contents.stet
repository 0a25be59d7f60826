// The tables that hold what's in each file. This module's parts read and change them, and none of
// it knows who is asking.
part conflicts
part edits
part history
part lookups
part meaning
part moving
part restoring
part sources
part sweeping
part versions
part proofs/counting
part proofs/keeping
part proofs/overriding

import server/store
import ./batch { Batch, changes_byte, count_stored, Edit, Revision, Write }
import ./blocks { base_layer, Blocks }
import ./range_map { RangeMap }
import ./runs { absent, present, Run }
import ./spans { max_length, Offset, Span }

// What's known of a file as a whole. Its row holds this, and passes it in with the file's id.
pub data Summary {
  revision: Revision = 0,
  length: Offset = 0,
  occupied: Offset = 0,
  resized_in: Revision = 0,     // the last revision that changed the length
  oldest_base: Revision = 0,    // what changed in this revision or before has been forgotten
  kept: Size = 0,               // the bytes that only its snapshots have
  snapshots_taken: Offset = 0,  // including those that have been deleted
}

// What its owner is charged for.
pub fn Summary.used(self) -> Int { @occupied + @kept }

pub fn Summary.was_resized_after(self, revision: Revision) -> Bool { @resized_in > revision }

// The quota doesn't count a file's maps, so these bound two of them: its stretches and its history.
// Nothing bounds the layers and overrides that edits under a snapshot add to, or so the work of
// clearing the file. request_limits.stet allows for that.
pub data Limits {
  stretches: Size = 250_000,
  // A revision can be built on until the history has more than this many runs after it. A change
  // adds one, or two if it splits an earlier one.
  remembered_ranges: Size = 300_000,
}

pub type Contents {
  // The set of occupied bytes. Only this says which they are, since blocks may still hold bytes
  // that have been cleared.
  stretches: RangeMap = RangeMap(),
  blocks: Blocks = Blocks(),
  // Labels each byte with the last revision that changed it.
  history: RangeMap = RangeMap(),
  // For each layer, the set of bytes that may still be in blocks, though nothing has them.
  unswept: RangeMap = RangeMap(),
  // By file, the other layers that have any such bytes. Data from before snapshots can have some in
  // the base layer and has no rows here, so that layer is never listed, and is always looked at.
  unswept_layers: store.Table<(Text, Int), ()> = store.Table(),
  // Labels each occupied byte with its layer, unless that's the base, so old data needs no labels.
  layers: RangeMap = RangeMap(),
  snapshots: store.Table<Text, List<Snapshot>> = store.Table(),
  // For each snapshot, its sources where they differ from the next version's.
  overrides: RangeMap = RangeMap(),
}

pub Contents is store.Tables { may edit }

pub fn Contents.new() -> Contents { Contents {} }
