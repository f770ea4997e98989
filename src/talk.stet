// Signs a connection in, and hands it to the session for its kind of client.
import net
import server/auth_throttle
import server/config
import server/listener
import ./protocol
import ./refusal { Refusal }
import ./researcher_session
import ./worker_session

pub const options: listener.Options = listener.Options {
  idle_timeout: 30s,
  request_read_timeout: 30s,
  shutdown_timeout: 4s,
  files_per_connection: 0,
}

pub data Tokens { researchers: config.Tokens, workers: config.Tokens }

// A refusal that gets this far closes the connection. The client either hasn't signed in or may be
// speaking another protocol, so its later lines mustn't run as commands.
pub fn handle_connection(edit connection: listener.Connection, tokens: Tokens) {
  sign_in_and_serve(edit connection, tokens) catch Refusal(refusal) {
    connection.send("ERR {refusal.name}\n")
  }
}

fn sign_in_and_serve(edit connection: listener.Connection, tokens: Tokens) {
  connection.mark_idle()
  match protocol.parse_greeting(connection.read_line(protocol.max_line_size)) {
    :researcher(token) => {
      researcher = owner_of(connection.socket, token, tokens.researchers)
      researcher_session.serve(edit connection, researcher)
    }
    :worker(token, name, arrival) => {
      _ = owner_of(connection.socket, token, tokens.workers)
      worker_session.serve(edit connection, name, arrival)
    }
  }
}

fn owner_of(socket: net.Conn, token: Str, tokens: config.Tokens) -> Text {
  match auth_throttle.verify_token_text(socket, token, tokens) {
    :valid(name) => name
    :invalid | :try_later => fail Refusal.denied
  }
}

pub fn send_goodbye(socket: net.Conn, reason: listener.EndReason) {
  match reason {
    :full => _ = Net.write(socket, "ERR full\n")
    :too_long => _ = Net.write(socket, "ERR bad\n")
    :draining | :idle | :stopped(_) | :closed | :aborted => {}
  }
}
