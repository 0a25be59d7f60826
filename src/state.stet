// The stored data, and the rules that every change to it has to follow.
import server/saved_state { Tx }
import server/store
import ./contents { Contents, Summary }

pub type FileName = Text where 1 <= it.size <= 255

pub data File { owner: Text, name: FileName, summary: Summary = Summary {} }

pub data FileIndexes { owner: store.Index<Text> }

pub FileIndexes is store.Indexes<Text, File> {
  fn add_keys(edit self, _id: Text, file: File) { @owner.add(file.owner) }
}

pub type State {
  pub files: store.Table<Text, File, store.InMemory, FileIndexes> = store.Table(),  // by id
  pub contents: Contents = Contents(),
}

pub State is store.Tables

pub const database = saved_state.Database<State>.new()

const max_files = 1_000

pub State is saved_state.Stored {
  keeps_members = true

  fn rules(before: State, after: State, edit tx: Tx) {
    State { files, contents: _ } = after  // A new table won't compile until it's listed here.

    owned_by_creator =
      files.all_new_values(before.files, file => file.owner, id => id == tx.user_id)
    tx.guard_rule("a file belongs to the member who created it", owned_by_creator)

    within_limit = files.all_new_values(
      before.files,
      file => file.owner,
      owner => files.count_by(it => it.owner, owner) <= max_files,
    )
    tx.guard_rule("a member's files are limited", within_limit, message: "You have too many files.")
  }
}
