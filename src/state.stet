// The stored data, and the rules that every change to it has to follow.
import error
import server/saved_state { Tx }
import server/store
import ./contents { Contents, Summary }
import ./quota { Quota }

pub type FileName = Text where 1 <= it.size <= 255

pub data File { owner: Text, name: FileName, summary: Summary = Summary {} }

pub data FileIndexes { owner: store.Index<Text> }

pub FileIndexes is store.Indexes<Text, File> {
  fn add_keys(edit self, _id: Text, file: File) { @owner.add(file.owner) }
}

pub data SweepIndexes { due: store.Due }

pub SweepIndexes is store.Indexes<Text, Moment> {
  fn add_keys(edit self, _id: Text, time: Moment) { @due.add(time) }
}

pub type State {
  pub files: store.Table<Text, File, store.InMemory, FileIndexes> = store.Table(),  // by id
  pub usage: store.Table<Text, Int> = store.Table(),  // occupied bytes, by owner
  pub contents: Contents = Contents(),
  // When to sweep each file that has disk space to give back.
  pub sweeps: store.Table<Text, Moment, store.InMemory, SweepIndexes> = store.Table(),
}

pub State is store.Tables

pub const database = saved_state.Database<State>.new()

const max_files = 1_000

pub State is saved_state.Stored {
  keeps_members = true

  fn rules(before: State, after: State, edit tx: Tx) {
    // A new table won't compile until it's listed here.
    State { files, usage, contents: _, sweeps: _ } = after

    owned_by_creator =
      files.all_new_values(before.files, file => file.owner, id => id == tx.user_id)
    tx.guard_rule("a file belongs to the member who created it", owned_by_creator)

    usage_adds_up = files.totals_match(
      before.files,
      key: file => file.owner,
      amount: file => file.summary.occupied,
      totals: usage,
      totals_before: before.usage,
      total: total => total,
    )
    tx.guard_rule("a member is charged for their files' occupied bytes", usage_adds_up)

    within_limit = files.all_new_values(
      before.files,
      file => file.owner,
      owner => files.count_by(it => it.owner, owner) <= max_files,
    )
    tx.guard_rule("a member's files are limited", within_limit, message: "You have too many files.")
  }
}

pub fn State.used_by(self, member: Str) -> Int { @usage.get(member) else 0 }

// Records what a batch has made of a file, and charges its owner for the difference.
pub fn State.settle(edit self, id: Str, summary: Summary, quota: Quota) {
  file = @files.get(id) else panic("the caller has found the file")
  used_before = @used_by(file.owner)
  used_after = used_before + (summary.occupied - file.summary.occupied)
  if not quota.allows(used_before, used_after) {
    fail error.new(413, "The file's owner doesn't have enough quota.", code: "over_quota")
  }

  @files.put(id, File { ..file, summary })
  @usage.put(file.owner, used_after)
}

// The file is gone at once, and its contents are left to the sweeper.
pub fn State.delete(edit self, id: Str, now: Moment) {
  file = @files.get(id) else panic("the caller has found the file")
  @files.remove(id)
  @usage.put(file.owner, @used_by(file.owner) - file.summary.occupied)
  @sweeps.put(id, now)
}
