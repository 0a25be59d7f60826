// Proves that what a member is told of a file doesn't depend on the files that aren't shared with
// them, or even on whether those exist. Nothing calls this code.
import error
import server/http { Request }
import server/members { Members }
import ./access
import ./batch { Revision }
import ./contents { current, Version }
import ./download
import ./files
import ./reading { WantedChanges, WantedStretches }
import ./snapshots
import ./spans { max_length, Span }
import ./state { State }

// The member has the same files in both. All else may differ.
spec fn look_alike(one: State, other: State, member: Str) -> Bool {
  one.is_valid() and other.is_valid() and every id: Text {
    one.roles.row((member, id)) == other.roles.row((member, id))
      and if one.roles.row((member, id)) is not none {
        one.files.row(id) == other.files.row(id) and one.contents.is_same_for(other.contents, id)
      }
  }
}

type Outcome<T> = replied(T) | refused(error.Error)

inline fn outcome<T>(reply: fn() -> T fails error.Error) -> Outcome<T> {
  :replied(reply() catch refusal { return :refused(refusal) })
}

pub fn view_is_private(
  one: State,
  other: State,
  accounts: Members,
  member: Str,
  id: Str,
) -> ProofOnly<Bool> fails nothing {
  claim if look_alike(one, other, member) { result }

  first = outcome(() => files.entry(one, member, id).view(accounts))
  second = outcome(() => files.entry(other, member, id).view(accounts))
  proof_only(identical(first, second))
}

pub fn stretches_are_private(
  one: State,
  other: State,
  member: Str,
  id: Str,
  wanted: WantedStretches,
) -> ProofOnly<Bool> fails nothing {
  claim if look_alike(one, other, member) { result }

  first = outcome(() => reading.stretches_for(one, member, id, wanted))
  second = outcome(() => reading.stretches_for(other, member, id, wanted))
  number = access.version(one, member, id, wanted.snapshot).number catch _ { current }
  proof if look_alike(one, other, member) and first is :replied(a) and second is :replied(b) {
    prove every at: Int {
      one.contents.byte_of(id, number, at) == other.contents.byte_of(id, number, at)
    }

    // Both replies are of the same version, and this keeps the search short.
    prove every it: Version {
      if access.is_named(one, id, wanted.snapshot, it)
          or access.is_named(other, id, wanted.snapshot, it) {
        it.number == number
      }
    }

    spans.first_spans_are_unique(
      a.stretches,
      b.stretches,
      wanted.limit,
      at => at >= wanted.from and one.contents.byte_of(id, number, at) is not none,
    )
  }

  proof_only(identical(first, second))
}

pub fn changes_are_private(
  one: State,
  other: State,
  member: Str,
  id: Str,
  wanted: WantedChanges,
) -> ProofOnly<Bool> fails nothing {
  claim if look_alike(one, other, member) { result }

  first = outcome(() => reading.changes_for(one, member, id, wanted))
  second = outcome(() => reading.changes_for(other, member, id, wanted))
  proof if look_alike(one, other, member) and first is :replied(a) and second is :replied(b) {
    spans.first_spans_are_unique(
      a.ranges,
      b.ranges,
      wanted.limit,
      at => wanted.from <= at < max_length and one.contents.has_changed(id, at, wanted.since),
    )
  }

  proof_only(identical(first, second))
}

pub fn first_part_is_private(
  one: State,
  other: State,
  member: Str,
  id: Str,
  request: Request,
  snapshot: Text?,
) -> ProofOnly<Bool> fails nothing {
  claim if look_alike(one, other, member) { result }

  first = outcome(() => download.open(one, member, request, id, snapshot))
  second = outcome(() => download.open(other, member, request, id, snapshot))
  proof_only(identical(first, second))
}

pub fn later_part_is_private(
  one: State,
  other: State,
  member: Str,
  id: Str,
  part: Span,
  revision: Revision,
) -> ProofOnly<Bool> fails nothing {
  claim if look_alike(one, other, member) { result }

  first = outcome(() => download.read_unchanged(one, member, id, part, revision))
  second = outcome(() => download.read_unchanged(other, member, id, part, revision))
  proof_only(identical(first, second))
}

pub fn snapshots_are_private(one: State, other: State, member: Str, id: Str) -> ProofOnly<Bool>
    fails nothing {
  claim if look_alike(one, other, member) { result }

  first = outcome(() => snapshots.snapshots_for(one, member, id))
  second = outcome(() => snapshots.snapshots_for(other, member, id))
  proof_only(identical(first, second))
}

pub fn part_of_snapshot_is_private(
  one: State,
  other: State,
  member: Str,
  id: Str,
  part: Span,
  number: Int,
) -> ProofOnly<Bool> fails nothing {
  claim if look_alike(one, other, member) { result }

  first = outcome(() => download.read_snapshot(one, member, id, part, number))
  second = outcome(() => download.read_snapshot(other, member, id, part, number))
  proof_only(identical(first, second))
}
