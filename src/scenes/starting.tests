// The broker refuses to start on a data folder that it can't safely use.
import server/scenarios { close, run_command, send_sigterm }
import ../main { start_stopped_broker, with_broker }
import ./client { open_with, receive, report, visit }
import ./streams { entry_lines }

with scenarios

test "a second broker on the same data folder exits with 3, and the first carries on" {
  with_broker(() => {
    open_with("star 10 0 1\n")
    second = run_command("--listen 127.0.0.1:8091")
    expect second.exit_code == 3 and not second.stdout.contains("listening")
    report(1)
    expect receive("ann") == entry_lines(1, 1, 2, "star")
  })
}

test "a broker whose saved targets are cut short exits with 4, and starts once they're put back" {
  with_broker(() => {
    open_with("star 10 0 1\n")
    report(1)
    send_sigterm()
    path = "data/lists/3.targets"
    saved = scenarios.read_file_bytes(path) else panic("it has targets")
    scenarios.write_file(path, saved[..saved.size - 1])
    refused = run_command("--listen 127.0.0.1:8090")
    expect refused.exit_code == 4 and not refused.stdout.contains("listening")

    scenarios.write_file(path, saved)
    start_stopped_broker()
    expect visit("novae 1") == "OK 1 1\n"
  })
}
