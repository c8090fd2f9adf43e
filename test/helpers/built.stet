// Starts and stops the built server, whose data is in the folder "data".
import exec
import settings

// Returns once the server says that it's ready.
pub fn start(memory_mb: Int? = none) -> exec.Child {
  program = settings.program("PROGRAM") else panic("PROGRAM isn't set")
  var variables: List<exec.EnvVar> = [exec.EnvVar { name: "DATA", value: "data" }]
  if memory_mb is some(limit) { variables.push(exec.any_env("STET_MEMORY", "{limit}M")) }
  options = exec.Start {
    output: :pipe,
    error: :inherit,
    settings: variables,
    overrides: exec.any_environment(),
  }

  :started(server) = exec.start(program, options) else panic("the server didn't start")
  if Exec.stream(server, :output)?.next() is none { panic("the server didn't start") }
  server
}

pub fn stop(server: exec.Child) {
  if exec.stop(server, :term, 10s) is not :exited(0) { panic("the server didn't stop cleanly") }
}

pub fn kill(server: exec.Child) { _ = exec.stop(server, :kill, 0s) }
