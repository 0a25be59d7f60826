// Starts the built server with a JOIN_CODE that's too short. A scene can't try an empty one, since
// it takes that to mean no variable at all.
import exec
import io
import settings
import system { Setting }

fn check(holds: Bool, what: Str) {
  if not holds { panic("expected that {what}") }
}

fn program() -> exec.Command { settings.program("PROGRAM") else panic("PROGRAM isn't set") }

fn with_code(code: Setting) -> exec.Start {
  exec.Start {
    settings: [exec.EnvVar { name: "JOIN_CODE", value: code }],
    overrides: exec.any_environment(),
  }
}

fn check_refused(code: Setting) {
  ended = exec.run(program(), with_code(code), timeout: 30s)
  check(
    ended.status is :exited(2) and ended.unchecked_output.is_empty(),
    "it exits and is never ready",
  )
  check(ended.error.contains("JOIN_CODE"), "it names the setting")
  check(code.is_empty() or not ended.error.contains(code), "it doesn't show the code")
}

fn start_and_stop(code: Setting) {
  options = exec.Start { ..with_code(code), output: :pipe, error: :inherit }
  :started(server) = exec.start(program(), options) else panic("the server didn't start")
  check(Exec.stream(server, :output)?.next() is not none, "the server starts")
  check(exec.stop(server, :term, 10s) is :exited(0), "the server stops cleanly")
}

fn saved_files() -> List<(Text, List<u8>)> {
  files = io.walk("data", _ => true).filter(entry => entry.stat.kind is :file)
  files.map(entry => (entry.name, io.read(entry.path)))
}

fn try_short_codes() {
  check_refused("")
  check_refused("0123456789abcde")
  check_refused("éééééééa")
}

fn main() {
  try_short_codes()
  check(not io.exists("data"), "no data folder is made")

  start_and_stop("0123456789abcdef")
  start_and_stop("éééééééé")  // It's bytes that count.
  before = saved_files()
  try_short_codes()
  check(saved_files() == before, "the data folder is as it was")
}
