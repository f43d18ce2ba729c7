// The start and the end of each connection.
import net
import server/auth_throttle
import server/config
import server/listener
import ./archive { Archive }
import ./observatory
import ./lists { Key }
import ./protocol { Goodbye, max_line_size }
import ./seats
import ./standing
import ./subscriber

pub const options: listener.Options = listener.Options {
  shutdown_timeout: 4s,
  read_timeout: 60s,
  files_per_connection: 1,           // of a standing list
  memory_per_connection: 128 << 10,  // for its buffers. An upload checks for its own room.
}

pub data Tokens { observatory: config.Tokens, astronomers: config.Tokens }

pub fn handle_connection(
  edit connection: listener.Connection,
  tokens: Tokens,
  max_ids: Size,
  archive: Archive,
) {
  // Each side is only served after a token from its own list has been found valid.
  claim before observatory.serve(_, _) { has_signed_in(tokens.observatory) }

  // An astronomer is served under the name that goes with her token.
  claim before subscriber.serve(_, owner) { has_signed_in_as(tokens.astronomers, owner) }
  claim before standing.serve(_, _, key, _) { has_signed_in_as(tokens.astronomers, key.owner) }

  serve(edit connection, tokens, max_ids, archive) catch Goodbye(reason) {
    connection.send("BYE {reason.name}\n")
  }
}

// The first line says who the client is, and which side of the protocol it speaks.
fn serve(edit connection: listener.Connection, tokens: Tokens, max_ids: Size, archive: Archive) {
  connection.mark_idle()
  line = connection.read_line(max_line_size).utf8_lossy()
  match line.words().list() {
    ["PUBLISH", token] => {
      if sign_in(edit connection, token, tokens.observatory) is none { return }
      observatory.serve(edit connection, max_ids)
    }
    ["SUBSCRIBE", token] => {
      owner = sign_in(edit connection, token, tokens.astronomers) else return
      _seat = seats.reserve(owner) else fail Goodbye.too_many_connections
      subscriber.serve(edit connection, owner)
    }
    ["SUBSCRIBE", token, name, word]
        if protocol.is_list_name(name) and protocol.parse_last(word) is some(last) => {
      owner = sign_in(edit connection, token, tokens.astronomers) else return
      standing.serve(edit connection, archive, Key { owner, name }, last)
    }
    else => connection.send("BYE bad_greeting\n")
  }
}

spec fn has_signed_in(tokens: config.Tokens) -> Bool {
  any auth_throttle.verify_token_text(_, _, allowed) returned :valid(_) {
    identical(allowed, tokens)
  }
}

spec fn has_signed_in_as(tokens: config.Tokens, owner: Str) -> Bool {
  any auth_throttle.verify_token_text(_, _, allowed) returned :valid(name) {
    identical(allowed, tokens) and name == owner
  }
}

// Returns the name of the token's owner, or else says goodbye.
fn sign_in(edit connection: listener.Connection, token: Str, tokens: config.Tokens) -> Text? {
  match auth_throttle.verify_token_text(connection.socket, token, tokens) {
    :valid(name) => return name
    :invalid => connection.send("BYE denied\n")
    :try_later => connection.send("BYE try_later\n")
  }

  none
}

// The listener calls this whenever a connection ends, unless handle_connection returned normally.
pub fn send_goodbye(socket: net.Conn, reason: listener.EndReason) {
  match reason {
    :full => _ = Net.write(socket, "BYE full\n")
    :draining => _ = Net.write(socket, "BYE shutdown\n")
    :idle => _ = Net.write(socket, "BYE timeout\n")
    :too_long => _ = Net.write(socket, "BYE too_long\n")
    :stopped(_) | :closed | :aborted => {}
  }
}
