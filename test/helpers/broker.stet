// Starts and stops the built broker. A script is given the program's path in PROGRAM, and a free
// port in PORT.
import exec
import net
import settings

pub const observatory_token: Literal = "rubin-0123456789abcdef"

// Besides ann and bo, a thousand astronomers have tokens.
pub fn colleague(n: Int) -> Text { "u{n.zero_pad(3)}" }

pub fn token_of(owner: Str) -> Text { "{owner}-0123456789abcdef" }

const astronomer_tokens: Text = (List.filled_by(1000, colleague) + ["ann", "bo"])
  .map(owner => "{owner}:{token_of(owner)}")
  .join(",")

pub fn check(holds: Bool, what: Str) {
  if not holds { panic("{what}") }
}

pub fn broker_port() -> net.Port { settings.port("PORT") else panic("PORT isn't set") }

// Each broker has the data folder of the one before it.
pub fn start(memory: Setting) -> exec.Child {
  program = Env.get("PROGRAM") else panic("PROGRAM isn't set")
  command = exec.any_program(program, ["--listen", "127.0.0.1:{broker_port()}"])
  variables = [
    exec.EnvVar { name: "OBSERVATORY_TOKENS", value: "rubin:{observatory_token}" },
    exec.any_env("ASTRONOMER_TOKENS", astronomer_tokens),
    exec.EnvVar { name: "STET_MEMORY", value: memory },
  ]
  options = exec.Start { output: :pipe, error: :inherit, settings: variables }
  :started(broker) = exec.start(command, options) else panic("the broker didn't start")
  check(Exec.stream(broker, :output)?.next() is not none, "the broker didn't start")
  broker
}

pub fn stop(broker: exec.Child) {
  check(exec.stop(broker, :term, 10s) is :exited(0), "the broker didn't stop cleanly")
}

pub fn kill(broker: exec.Child) { _ = exec.stop(broker, :kill, 10s) }

pub fn with_broker<E>(memory: Setting, run: fn() fails E) {
  broker = start(memory)
  run()
  stop(broker)
}
