// The limits on a request's time and memory, which depend on each other.
//
// Nothing limits how finely edits under a snapshot may divide a file, so a short request may have
// to go through millions of them. A change does that all at once, and gets `whole_file`. The store
// makes one change at a time, so every other writer needs `longest_wait` to outlast it. Readers
// don't wait, and work through a file in pieces, so they need more time but no more memory.
//
// README.md gives the sizes and times that these allow. Measure them again after a change here.
import system
import server/http
import server/members
import server/saved_state

// Writing

// For the routes that can clear every stretch of a file, or undo millions of edits. A minute is the
// most that the store gives a change.
pub const whole_file = http.Options { cpu: 60s, memory: 8 << 30 }

pub const batch = http.Options { ..whole_file, max_body: 8 << 20 }

// The routes' limits on memory already bound what a change can save.
pub const store = saved_state.Options { max_change_bytes: system.no_limit }

// The time limit of every route that writes, which has to be far longer than `whole_file`'s minute.
// If a writer whose limit is only a minute or two is waiting, the store abandons a change after
// 10 s. That was found by experiment, and no manual promises it. So after upgrading Stet, run
// slow/jobs_after_millions_of_edits.stet, which restores a snapshot while another writer waits.
const longest_wait = 10m

// For each route that doesn't set its own.
pub const usual = http.Config {
  max_body: 65_536,
  time_limit: longest_wait,
  // How long a request waits to start on a server that's full, before it gets 503. Left unset, it
  // would grow with `time_limit`, from 30 s to ten minutes.
  queue_timeout: 30s,
}

// For the routes that hash a password. They save a session, so they're writers too, and the minute
// that `members.slow` gives them would get a long change abandoned.
pub const password = http.Options { ..members.slow, time_limit: longest_wait }

// Reading

// How much of a download is read at a time.
pub const download_part_size = 1 << 20

// A stream's limit on CPU time is for each part, and other requests run meanwhile. A part takes a
// few seconds if all of its bytes have been edited one by one under every snapshot, and no edits
// can make it slower, so it's `download_part_size` that keeps it within the limit.
pub const each_part = http.Options { cpu: 60s }

// To find where a snapshot's stretch ends, its list passes every edit that has been made in it
// since. Other requests run meanwhile, and with a time limit there's no total for CPU time.
pub const past_any_edits = http.Options { time_limit: 1h }
