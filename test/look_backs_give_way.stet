// Tries the built broker, short of memory, with large look backs beside another's large notices.
import io
import tasks
import ./helpers/broker { with_broker }
import ./helpers/client { Client, connect_observatory, subscribe }
import ./helpers/inputs { on_equator, pile }
import ./helpers/lists { create }

// Reads and drops all that comes, until it's canceled.
fn keep_reading(edit astronomer: Client) {
  loop {
    astronomer.discard(50_000) catch e {
      if tasks.is_canceled() { return }
      fail e
    }
  }
}

type Kind = plain | standing

fn connect(kind: Kind, owner: Str, list: Str) -> Client {
  match kind {
    :plain => subscribe(owner)
    :standing => create(list, owner)
  }
}

// Bo has `count` targets, with names of `name_size` bytes, and each of his notices has them all.
type Trial {
  ann: Kind = :plain,
  is_ann_reading: Bool = true,
  bo: Kind = :plain,
  count: Int = 30_000,
  name_size: Int = 100,
  notices: Int = 4,
}

// Bo is sent all that he would be if nobody were looking back.
fn Trial.serve_bo(self, edit bo: Client) {
  bo.upload(pile(@count, @name_size, "10 0 5"))
  found = "{"x".repeat(@name_size)} 0.000000"
  also = "ALSO {found}"
  for number in 1..=@notices {
    id = 2_302_000 + number
    connect_observatory().report(on_equator(10), id)
    if @bo is :standing { bo.expect_line("ENTRY {number}") }
    bo.expect_lines(["MATCH {@count} {id} {on_equator(10)}", "NEAREST {found}"])
    for _ in 1..@count { bo.expect_line(also) }
  }
}

fn Trial.run(self) {
  connect_observatory().report(on_equator(110), 2_300_001, 1000)
  var bo = connect(@bo, "bo", "novae")
  var anns = List.filled_by(8, i => connect(@ann, "ann", "l{i}"))
  for edit ann in anns { ann.upload(pile(15_000, 900, "110 0 5")) }
  for edit ann in anns { ann.send("LOOKBACK 1000\n") }

  tasks.cancel_when_with(
    edit anns,
    () => {
      _ = tasks.sleep(500ms)
      @serve_bo(edit bo)
    },
    all => if @is_ann_reading {
      tasks.each(edit all, (_, ann) => keep_reading(edit ann)) catch _ { panic("ann was cut off") }
    } else {
      _ = tasks.sleep(forever)
    },
  )
}

fn main() {
  var trials: List<Trial> = [Trial { notices: 40 }]

  // These notices need most of the memory that the watchlists leave.
  large = Trial { count: 28_000, name_size: 900 }
  trials.push(Trial { ..large, is_ann_reading: false })
  for ann in Kind.all {
    for bo in Kind.all { trials.push(Trial { ..large, ann, bo }) }
  }

  for trial in trials {
    with_broker("512M", () => trial.run())
    io.remove_tree("data")
  }
}
