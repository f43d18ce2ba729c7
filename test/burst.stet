// Tries the built broker, short of memory, with bursts that many standing lists match.
import io
import tasks
import ./helpers/broker { check, colleague, with_broker }
import ./helpers/client { Client, connect_observatory, open, subscribe }
import ./helpers/inputs { notes, on_equator, pile }
import ./helpers/lists { create, create_for_colleagues, wait_for_list }

const bare = on_equator(10)
const with_long_notes = bare + notes(500)

// The detections from 1 to `count`, all at RA 10, Dec 0.
type Burst { count: Int, sighting: Text }

// The observatory gets an OK for each, and a plain subscriber gets each notice. He uploads before
// `prepare` can take all the memory.
fn Burst.run<E>(self, prepare: fn() fails E) {
  var observatory = connect_observatory(), bo = subscribe("bo")
  bo.upload("x 10 0 5\n")
  prepare()
  for ids in List.filled_by(@count, i => i + 1).chunks(500) {
    observatory.report(@sighting, ids[0], ids.size)
    for id in ids { bo.expect_notice(id, @sighting, "x") }

    _ = tasks.sleep(100ms)
  }
}

fn Burst.expect_entries(self, edit astronomer: Client) {
  for id in 1..=@count { astronomer.expect_entry(id, id, @sighting, "x") }
}

fn burst_on_800_lists() {
  burst = Burst { count: 5000, sighting: with_long_notes }
  burst.run(() => create_for_colleagues(100, _ => "x 10 0 5\n"))
  for n in 0..800 { wait_for_list("LIST l{n % 8} 1 0 5000", colleague(n / 8)) }

  for n in [0, 401, 799] {
    var astronomer = open("l{n % 8} 0", colleague(n / 8))
    astronomer.expect_line("OK 1 5000")
    burst.expect_entries(edit astronomer)
  }
}

// A broker whose lists all match a burst, with `targets` each. There are `lists` of them, or as
// many as it will take. The first `readers` stay connected, and read nothing until it's over.
type Crowd {
  lists: Int = 8000,
  targets: Int = 1,
  name_size: Int = 1,
  readers: Int = 0,
  night_before: Int = 0,
  burst: Burst,
}

const crowds: List<Crowd> = [
  Crowd { lists: 400, burst: Burst { count: 6000, sighting: bare } },
  Crowd { night_before: 200_000, burst: Burst { count: 500, sighting: with_long_notes } },
  Crowd {
    lists: 320,
    readers: 320,
    night_before: 200_000,
    burst: Burst { count: 1000, sighting: with_long_notes },
  },
  Crowd { targets: 50, name_size: 30, burst: Burst { count: 500, sighting: bare } },
  Crowd {
    targets: 250,
    name_size: 900,
    night_before: 200_000,
    burst: Burst { count: 10, sighting: bare },
  },
]

// Returns how many lists there was room for.
fn Crowd.create_lists(self, edit readers: List<Client>) -> Int {
  for n in 0..@lists {
    var astronomer = create("l{n % 8}", colleague(n / 8))
    astronomer.send_watchlist(pile(@targets, @name_size, "10 0 5"))
    if astronomer.read_full_at(@targets) is not none { return n }
    if n < @readers { readers.push(astronomer) }
  }

  @lists
}

// Nobody is cut off, and each list has an entry for each detection.
fn Crowd.run(self) {
  var readers = List<Client>(), count = 0
  @burst.run(() => {
    connect_observatory().report(on_equator(30) + notes(60), 1_000_001, @night_before)
    count = @create_lists(edit readers)
    check(count >= max(@readers, 50), "there was only room for {count} lists")
  })

  for edit reader in readers { @burst.expect_entries(edit reader) }
  readers.clear()

  for n in 0..count {
    wait_for_list("LIST l{n % 8} {@targets} 0 {@burst.count}", colleague(n / 8))
  }
}

fn main() {
  for crowd in crowds {
    with_broker("128M", () => crowd.run())
    io.remove_tree("data")
  }

  with_broker("256M", burst_on_800_lists)
}
