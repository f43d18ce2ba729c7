// Sends a client whole messages, and looks at its socket without waiting.
import tasks
import server/listener

// The listener only looks at a socket as part of a wait, and each of its waits takes something to
// be woken by. A wait of 0s just looks, so it's given this, which nothing wakes.
const never_woken = tasks.Notify.new()

// Sends a whole message. Unless it's marked as whole, a goodbye after it would be a reset.
pub fn tell(edit connection: listener.Connection, text: Str) {
  claim before listener.Connection.send(_, bytes) { bytes == text.bytes }
  claim if succeeds { listener.Connection.send returned _ }
  claim if fails { fails :aborted or listener.Connection.send never called }

  if tasks.is_canceled() { fail listener.EndReason.draining }

  // There's no knowing how much of it went, so nothing can safely follow.
  connection.send(text) catch _ { fail listener.EndReason.aborted }
  connection.mark_idle()
}

// Returns whether there's more input to read. A `read_line_or` whose test is already true only
// looks at what was received before, so without this a client that's behind wouldn't be heard.
pub fn has_more_input(edit connection: listener.Connection) -> Bool {
  connection.wait_for_more_input_or(never_woken, 0s, () => false) is :input
}

// Buffers what has arrived, for later reads.
pub fn buffer_input(edit connection: listener.Connection) { _ = poll(edit connection) }

// Long work calls this between its steps, since it may send nothing that would show a hang-up.
pub fn fail_if_closed(edit connection: listener.Connection) {
  if poll(edit connection) is :peer_closed { fail listener.EndReason.closed }
}

fn poll(edit connection: listener.Connection) -> listener.WaitResult {
  connection.wait_for(never_woken, 0s, () => false)
}
