// Tries the built broker on real sockets. It's given the program's path in PROGRAM, and a free
// port in PORT.
import exec
import net
import settings

fn main() {
  program = Env.get("PROGRAM") else panic("PROGRAM isn't set")
  port = settings.port("PORT") else panic("PORT isn't set")
  command = exec.any_program(program, ["--listen", "127.0.0.1:{port}"])
  tokens = [
    exec.EnvVar { name: "OBSERVATORY_TOKENS", value: "rubin:rubin-0123456789abcdef" },
    exec.EnvVar { name: "ASTRONOMER_TOKENS", value: "ann:ann-0123456789abcdef" },
  ]
  start = exec.Start { output: :pipe, error: :inherit, settings: tokens }
  :started(broker) = exec.start(command, start) else panic("the broker didn't start")
  if Exec.stream(broker, :output)?.next() is none { panic("the broker didn't start") }

  observatory = net.connect("127.0.0.1", port)
  observatory.add("PUBLISH rubin-0123456789abcdef\n".bytes)
  if (observatory.next() else []) != "OK\n" { panic("the observatory couldn't sign in") }
  observatory.add("1 61000 10 0\n".bytes)
  if (observatory.next() else []) != "OK 1\n" { panic("the detection wasn't accepted") }

  if exec.stop(broker, :term, 10s) is not :exited(0) { panic("the broker didn't stop cleanly") }
}
