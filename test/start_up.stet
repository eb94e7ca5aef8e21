// Starts the built server in ways that can't work. It has to exit with the right code, and without
// saying that it's listening.
import exec
import settings

fn expect_exit(command: exec.Command, code: Int) {
  ended = exec.run(command, timeout: 30s)
  if not (ended.status is :exited(actual) and actual == code) {
    panic("the server didn't exit with code {code}")
  }

  if ended.unchecked_output.contains("listening on") or ended.error.contains("listening on") {
    panic("the server said that it was listening")
  }
}

fn main() {
  program = Env.get("PROGRAM") else panic("PROGRAM isn't set")
  port = settings.port("PORT") else panic("PORT isn't set")
  expect_exit(exec.any_program(program, []), 2)
  expect_exit(exec.any_program(program, ["--listen", "nonsense"]), 2)

  // The first server takes the port.
  command = exec.any_program(program, ["--listen", "127.0.0.1:{port}"])
  :started(first) = exec.start(command, exec.Start { output: :pipe, error: :inherit })
    else panic("the server didn't start")
  if Exec.stream(first, :output)?.next() is none { panic("the server didn't start") }
  expect_exit(command, 1)
  _ = exec.stop(first, :term, 10s)
}
