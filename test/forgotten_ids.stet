// Tries the built broker with more ids than it remembers, which is the highest million.
import ./helpers/broker { with_broker }
import ./helpers/client { connect_observatory, subscribe }
import ./helpers/inputs { center, night_size }

fn report_again() {
  var observatory = connect_observatory(), astronomer = subscribe()
  astronomer.upload("center 150 2 1\n")
  for (id, reply) in [
    (0, "STALE"),
    (1_099_999, "STALE"),
    (2_000_000, "DUPLICATE"),
    (3_000_000, "OK"),
  ] {
    observatory.send("{id} {center}\n")
    observatory.expect_line("{reply} {id}")
  }

  astronomer.expect_notice(3_000_000, center, "center")
}

fn main() {
  with_broker("1000000000", () => {
    connect_observatory().report(center, 0, night_size)
    connect_observatory().report(center, 994_000, 106_000)
  })

  // These leave none from before.
  with_broker("1000000000", () => connect_observatory().report(center, 2_000_000, 1_000_000))
  with_broker("1000000000", report_again)
}
