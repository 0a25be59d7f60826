// Starts the built server with a JOIN_CODE that's too short. A scene can't try an empty one, since
// it takes that to mean no variable at all.
import exec
import io
import system { Setting }
import ./helpers/driver { check, program, start, start_options, stop }

fn with_code(code: Setting) -> List<exec.EnvVar> {
  [exec.EnvVar { name: "JOIN_CODE", value: code }]
}

fn check_refused(code: Setting) {
  ended = exec.run(program(), start_options(with_code(code)), timeout: 30s)
  check(
    ended.status is :exited(2) and ended.unchecked_output.is_empty(),
    "it exits and is never ready",
  )
  check(ended.error.contains("JOIN_CODE"), "it names the setting")
  check(code.is_empty() or not ended.error.contains(code), "it doesn't show the code")
}

fn saved_files() -> List<(Text, List<u8>)> {
  files = io.walk("data", _ => true).filter(entry => entry.stat.kind is :file)
  files.map(entry => (entry.name, io.read(entry.path)))
}

fn try_short_codes() {
  check_refused("")
  check_refused("0123456789abcde")
  check_refused("éééééééa")
}

fn main() {
  try_short_codes()
  check(not io.exists("data"), "no data folder is made")

  stop(start(with_code("0123456789abcdef")))
  stop(start(with_code("éééééééé")))  // It's bytes that count.
  before = saved_files()
  try_short_codes()
  check(saved_files() == before, "the data folder is as it was")
}
