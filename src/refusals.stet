// What a client is told when a file's contents refuse a request.
import error
import json { Json }
import server/http { Response }
import ./contents { BadRevision, Conflict, NotTaken }
import ./spans { Span }

pub fn bad_revision(why: BadRevision) -> error.Error {
  match why {
    :not_reached => error.bad_request("The file has no such revision.", code: "unknown_revision")
    :forgotten => error.new(410, "That revision is too old. Read the file again.", code: "too_old")
  }
}

pub fn too_fragmented() -> error.Error {
  error.new(413, "The file would have too many stretches.", code: "too_fragmented")
}

pub fn not_taken(why: NotTaken) -> error.Error {
  match why {
    :name_in_use => error.conflict("The file has a snapshot of that name.", code: "taken")
    :too_many => error.conflict("The file has too many snapshots.", code: "too_many_snapshots")
  }
}

data ConflictReply is Json {
  error: Text = "conflict",
  message: Text = "Something that the batch read or would write has changed.",
  revision: Int,
  ranges: List<Span>,
  length_changed: Bool,
}

// This is a whole response, since it has more fields than an error does.
pub fn conflict(found: Conflict, revision: Int) -> Response {
  reply = ConflictReply { revision, ranges: found.ranges, length_changed: found.length_changed }
  http.json(409, json.encode(reply))
}
