// The stored data, and the rules that every change to it has to follow.
import error
import json { Json }
import server/saved_state { Tx }
import server/store
import ./contents { Contents, Summary }
import ./quota { Quota }

pub type FileName = Text where 1 <= it.size <= 255

pub data File { owner: Text, name: FileName, summary: Summary = Summary {} }

pub data FileIndexes { owner: store.Index<Text> }

pub FileIndexes is store.Indexes<Text, File> {
  fn add_keys(edit self, _id: Text, file: File) { @owner.add(file.owner) }
}

pub type Role = reader | writer | owner
pub Role is Json

pub data RoleIndexes { file: store.Index<Text> }

pub RoleIndexes is store.Indexes<(Text, Text), Role> {
  fn add_keys(edit self, key: (Text, Text), _role: Role) { @file.add(key.1) }
}

pub data SweepIndexes { due: store.Due }

pub SweepIndexes is store.Indexes<Text, Moment> {
  fn add_keys(edit self, _id: Text, time: Moment) { @due.add(time) }
}

pub type State {
  pub files: store.Table<Text, File, store.InMemory, FileIndexes> = store.Table(),  // by id
  // By member and file.
  pub roles: store.Table<(Text, Text), Role, store.InMemory, RoleIndexes> = store.Table(),
  pub usage: store.Table<Text, Int> = store.Table(),  // occupied and kept bytes, by owner
  pub contents: Contents = Contents(),
  // When to sweep each file that has disk space to give back.
  pub sweeps: store.Table<Text, Moment, store.InMemory, SweepIndexes> = store.Table(),
}

pub State is store.Tables

pub const database = saved_state.Database<State>.new()

const max_files = 1_000
const max_members_of_file = 1_000

pub State is saved_state.Stored {
  keeps_members = true

  fn rules(before: State, after: State, edit tx: Tx) {
    // A new table won't compile until it's listed here.
    State { files, roles, usage, contents, sweeps } = after

    owned_by_creator = files.all_changes(before.files, (_, old_file, new_file) => {
      new_file is none or new_file?.owner == (old_file?.owner else tx.user_id)
    })

    kept_owned_by_creator =
      tx.keeps_rule("a file belongs to the member who created it", owned_by_creator)
    proved require kept_owned_by_creator

    only_writers = files.all_changes(
      before.files,
      (id, old_file, new_file) => match (old_file, new_file) {
        (none, _) => true
        (some(_), some(_)) => before.roles.get((tx.user_id, id)) is some(:writer | :owner)
        (some(_), none) => before.roles.get((tx.user_id, id)) is some(:owner)
      },
    )
    kept_only_writers = tx.keeps_rule(
      "only a writer can change a file, and only its owner can delete it",
      only_writers,
    )
    proved require kept_only_writers

    only_owner_shares = roles.all_changes(before.roles, ((member, id), _, new_role) => {
      is_leaving = member == tx.user_id and new_role is none
      is_new_file = not before.files.has(id) and files.has(id)
      is_leaving or is_new_file or before.roles.get((tx.user_id, id)) is some(:owner)
    })

    kept_only_owner_shares = tx.keeps_rule("only its owner can share a file", only_owner_shares)
    proved require kept_only_owner_shares

    usage_adds_up = files.totals_match(
      before.files,
      key: file => file.owner,
      amount: file => file.summary.used(),
      totals: usage,
      totals_before: before.usage,
      total: total => total,
    )
    kept_usage_adds_up =
      tx.keeps_rule("a member is charged for their files' occupied and kept bytes", usage_adds_up)
    proved require kept_usage_adds_up

    is_swept = files.all_changes(before.files, (id, old_file, new_file) => {
      old_file is none or sweeps.has(id) or (new_file is not none and not contents.needs_sweep(id))
    })

    kept_is_swept = tx.keeps_rule("cleared and deleted bytes are given to the sweeper", is_swept)
    proved require kept_is_swept

    within_limit = files.all_new_values(
      before.files,
      file => file.owner,
      owner => files.count_by(it => it.owner, owner) <= max_files,
    )
    tx.guard_rule("a member's files are limited", within_limit, message: "You have too many files.")

    few_members = roles.all_changes(
      before.roles,
      ((_, id), _, _) => roles.count_by(it => it.file, id) <= max_members_of_file,
    )
    tx.guard_rule(
      "a file's members are limited",
      few_members,
      message: "The file has too many members.",
    )

    // These are about every byte of every file, so they're proved but never run.
    if not tx.skips_proof {
      proved require if before.is_valid() { after.is_valid() }
      proved require if before.is_valid() { after.misses_no_change(before) }
      proved require if before.is_valid() { after.has_true_snapshots(before, tx.user_id) }
      proved require if before.is_valid() { after.is_same_but_for_writer(before, tx.user_id) }
    }
  }
}

// Each file's summary is true of its contents. An id that's free has no contents and no members, so
// a new file inherits nothing.
pub spec fn State.is_valid(self) -> Bool {
  @contents.is_valid()
    and (every key: (Text, Text) { @roles.row(key) is none or @files.row(key.1) is not none })
    and every id: Text {
      if @files.row(id) is some(file) {
        @contents.agrees_with(id, file.summary)
      } else {
        @sweeps.row(id) is not none or @contents.is_blank(id)
      }
    }
}

pub proof fn new_state_is_valid() { claim State {}.is_valid() }

// The file exists in both, and its history misses none of the changes between them.
pub spec fn State.follows(self, before: State, id: Str) -> Bool {
  before.files.row(id) is some(was)
    and @files.row(id) is some(file)
    and @contents.follows(id, file.summary, before.contents, was.summary)
}

spec fn State.misses_no_change(self, before: State) -> Bool {
  every id: Text {
    before.files.row(id) is none or @files.row(id) is none or @follows(before, id)
  }
}

// So a file follows each of its earlier states, and not just the last one.
pub proof fn following_adds_up(first: State, second: State, third: State, id: Str) {
  require second.follows(first, id), third.follows(second, id)
  claim third.follows(first, id)
}

// The file exists in both, and any of its snapshots that had been taken by then is as it was. So a
// deleted one's number is never used again.
pub spec fn State.keeps_snapshots(self, before: State, id: Str) -> Bool {
  before.files.row(id) is some(was)
    and @files.row(id) is some(file)
    and file.summary.snapshots_taken >= was.summary.snapshots_taken
    and @contents.reads_as_before(before.contents, id, was.summary.snapshots_taken)
}

// That holds for each of a file's earlier states, and not just the last one.
pub proof fn keeping_adds_up(first: State, second: State, third: State, id: Str) {
  require second.keeps_snapshots(first, id), third.keeps_snapshots(second, id)
  claim third.keeps_snapshots(first, id)
}

spec fn State.has_true_snapshots(self, before: State, member: Str) -> Bool {
  every id: Text {
    if before.files.row(id) is some(was) and @files.row(id) is some(file) {
      is_owner = before.roles.row((member, id)) is some(:owner)
      @contents.keeps_snapshots(id, file.summary, before.contents, was.summary)
        and @contents.is_fair(id, before.contents, member, is_owner)
    }
  }
}

// Only the files that this member may write have other bytes, history or snapshots.
spec fn State.is_same_but_for_writer(self, before: State, member: Str) -> Bool {
  every id: Text {
    if @files.row(id) is not none and before.roles.row((member, id)) is not some(:writer | :owner) {
      @contents.is_same_for(before.contents, id)
    }
  }
}

pub fn State.used_by(self, member: Str) -> Int { @usage.get(member) else 0 }

pub fn State.create(edit self, id: Str, owner: Str, name: FileName) {
  if @sweeps.has(id) { panic("a deleted file's id is never used again") }
  @files.insert(id, File { owner, name })
  @roles.put((owner, id), :owner)
}

// Records what a change has made of a file, and charges its owner for the difference.
pub fn State.settle(edit self, id: Str, summary: Summary, quota: Quota) {
  spec before = old @files.row(id)
  claim if before is some(was) {
    growth = summary.occupied + summary.kept - was.summary.occupied - was.summary.kept
    fails == (growth > 0 and old @used_by(was.owner) + growth > quota.bytes)
  }

  // Nobody's usage rises past the quota, and nobody pays for another's file.
  claim every member: Text { @used_by(member) <= max(old @used_by(member), quota.bytes) }
  claim every member: Text {
    before?.owner == member or @used_by(member) == old @used_by(member)
  }

  file = @files.get(id) else panic("the caller has found the file")
  used_before = @used_by(file.owner)
  used_after = used_before + (summary.used() - file.summary.used())
  if not quota.allows(used_before, used_after) {
    fail error.new(413, "The file's owner doesn't have enough quota.", code: "over_quota")
  }

  @files.put(id, File { ..file, summary })
  @usage.put(file.owner, used_after)
}

pub fn State.schedule_sweep(edit self, id: Str, now: Moment) {
  if @contents.needs_sweep(id) and not @sweeps.has(id) { @sweeps.put(id, now) }
}

// The file is gone at once, and its contents are left to the sweeper.
pub fn State.delete(edit self, id: Str, now: Moment) {
  claim every key: (Text, Text) {
    @roles.row(key) == if key.1 == id { none } else { (old @roles).row(key) }
  }

  file = @files.get(id) else panic("the caller has found the file")
  @files.remove(id)
  keys = @roles.all_with_key(it => it.file, id).keys()
  for done, key in keys {
    invariant every it: (Text, Text) {
      @roles.row(it) == if keys[..done].has(it) { none } else { (old @roles).row(it) }
    }

    @roles.remove(key)
  }

  @usage.put(file.owner, @used_by(file.owner) - file.summary.used())
  @sweeps.put(id, now)
}
