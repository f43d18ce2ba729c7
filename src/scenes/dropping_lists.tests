// LISTS and DROP, and removing the files that no list needs.
import tasks
import server/scenarios { checkpoint, close, power_loss, set_disk_fault, wait, write_bytes }
import ../entries { Limits }
import ../main { History, restart_broker, start_stopped_broker, with_broker }
import ./client { open, open_with, receive, report, send, subscribe, upload, visit }
import ./streams { detection_lines, entry_lines }

with scenarios

test "an astronomer lists and drops her own lists, on any connection" {
  with_broker(() => {
    for name in ["b", "a_", "a", "B", "a-"] { expect visit("{name} 0") == "OK 0 0\n" }
    expect open("a", "a 0") == "OK 0 0\n"
    subscribe("plain", "")
    subscribe("bo", "", "bo")
    expect send("bo", "LISTS\nDROP a\nDROP b\n") == "LISTS 0\nERR no_list\nERR no_list\n"

    ann = each("plain", "a")
    lines = ["B", "a", "a-", "a_", "b"].map(name => "LIST {name} 0 0 0\n")
    expect send(ann, "LISTS\n") == "LISTS 5\n" + lines.join("")
    expect send(ann, "DROP a\nDROP b\nDROP b\nDROP no.such\n")
      == "ERR in_use\nDROPPED b\nERR no_list\nERR no_list\n"
    expect send(ann, "DROP\nDROP B a-\nLISTS a\n") == "ERR bad_command\n".repeat(3)

    power_loss()
    start_stopped_broker()
    subscribe("again", "")
    expect send("again", "LISTS\n") == "LISTS 4\n" + lines[..4].join("")
  })
}

test "a list that's opened and dropped at once is never dropped while it's open" {
  with_broker(() => {
    expect visit("novae 0") == "OK 0 0\n"
    subscribe("plain", "")
    (opened, dropped) = simulate(
      only: [],
      () => tasks.all(() => open("ann", "novae 0"), () => send("plain", "DROP novae\n")),
    )
    expect opened == "OK 0 0\n" and dropped is "DROPPED novae\n" | "ERR in_use\n"
    expect send("ann", "LISTS\n") == "LISTS 1\nLIST novae 0 0 0\n"
  })
}

test "a list that's dropped and made again while it's saving starts afresh" {
  with_broker(() => {
    open_with("old 10 0 1\n")
    close("ann")
    subscribe("plain", "")
    set_disk_fault(:slow(each(50ms, 200ms)))
    _ = write_bytes("rubin", detection_lines(0, 1), 0s)
    wait(100ms * each(0..6))
    expect send("plain", "DROP novae\n") == "DROPPED novae\n"
    expect open("ann", "novae 0") == "OK 0 0\n"
    set_disk_fault(:ok)
    expect upload("ann", "new 10 0 1\n") == "OK 1\n"
    expect send("rubin", detection_lines(1, 2)) == "OK 0\nOK 1\n"
    expect receive("ann") == entry_lines(1, 1, 2, "new")
  })
}

test "what's replaced, expired or dropped leaves the disk, and no target reaches the log" {
  with_broker(History { entries: Limits { max_entries: 2, segment_bytes: 1 } }, () => {
    since = checkpoint()
    expect open("bo", "novae 0", "bo") == "OK 0 0\n" and upload("bo", "spared 10 0 1\n") == "OK 1\n"
    open_with("secret-old 10 0 1\n")
    report(1)
    expect upload("ann", "secret-new 10 0 1\n") == entry_lines(1, 1, 2, "secret-old") + "OK 1\n"
    wait(3s)
    expect scenarios.count_files_containing("secret-old") == 1

    for id in 2..5 { report(id) }
    wait(3s)
    expect scenarios.count_files_containing("secret-old") == 0
    expect scenarios.count_files_containing("secret-new") == 4

    close("ann")
    expect send("plain", "SUBSCRIBE ann-0123456789abcdef\nDROP novae\n") == "OK\nDROPPED novae\n"
    wait(3s)
    expect scenarios.count_files_containing("secret") == 0 and not since.was_logged("secret")

    restart_broker(:power_cut)
    report(5)
    expect visit("novae 3", "bo") == "OK 1 5\n" + entry_lines(4, 4, 6, "spared")
  })
}

test "the targets of an upload that was cut off by a crash leave the disk" {
  with_broker(() => {
    open_with("old 10 0 1\n")
    set_disk_fault(:slow(1s))
    _ = upload("ann", "secret 10 0 1\nsecret 10 0 1\n")
    expect scenarios.becomes_true(10s, () => scenarios.count_files_containing("secret") == 1)
    scenarios.kill()
    set_disk_fault(:ok)
    start_stopped_broker()
    wait(3s)
    expect scenarios.count_files_containing("secret") == 0 and visit("novae 0") == "OK 1 0\n"
  })
}
