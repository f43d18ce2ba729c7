// Starts and restarts the real main on a simulated network, disk and clock. The tests that do so
// are in scenes/, with a file for each subject.
import server/scenarios { close, power_loss, send_sigterm, start }
import server/slots
import ./scenes/client { connect_observatory, subscribe }

const settings: [Str] = [
  "--listen", "127.0.0.1:8090", "OBSERVATORY_TOKENS=rubin:rubin-0123456789abcdef",
  "ASTRONOMER_TOKENS=ann:ann-0123456789abcdef,bo:bo-0123456789abcdef",
]

// Starts the broker, with the observatory signed in on the connection "rubin". Given a `history`,
// it keeps less of the past than the real one does.
pub fn with_broker(history: History? = none, scene: fn()) {
  scenarios.run(
    () => if history is some(shorter) { main_with(shorter) } else { main() },
    settings: settings,
    () => {
      connect_observatory("rubin")
      scene()
    },
  )
}

// For a scene that starts the broker itself, with settings of its own.
pub fn with_stopped_broker(scene: fn()) {
  scenarios.run(main, autostart: false, settings: settings, scene)
}

// A scene only gives new providers to a function that's named main. Without a table of its own,
// this would go on counting the slots of a broker that was killed.
fn main_with(history: History) -> u8 {
  with slots.Slots = slots.SlotTable.new() {
    run(history) catch _ { return 1 }
  }

  0
}

// Starts a broker that the scene has stopped, on the same disk. Nobody is connected to it.
pub fn start_stopped_broker() { start(["--listen", "127.0.0.1:8090"]) }

pub type Stop = sigterm | crash | power_cut

// Stops the broker and starts it again, with only "rubin" connected.
pub fn restart_broker(stop: Stop) {
  match stop {
    :sigterm => send_sigterm()
    :crash => scenarios.kill()
    :power_cut => power_loss()
  }

  close("rubin")
  start_stopped_broker()
  connect_observatory("rubin")
}

// Restarts the broker, and gives "ann" a new plain connection that watches RA 10, Dec 0.
pub fn restart_and_resubscribe(stop: Stop) {
  restart_broker(stop)
  close("ann")
  subscribe("ann", "star 10 0 1\n")
}
