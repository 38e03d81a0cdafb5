// Handles one connection: it asks for a name, and then passes commands in and messages out.
import net
import tasks
import server/listener
import ./cleaning
import ./command { Request, max_line_size }
import ./link
import ./names { Name }
import ./narration
import ./party
import ./room { Seat }

pub const options: listener.Options = listener.Options {
  idle_timeout: 5m,  // This is only for giving a name.
  shutdown_timeout: 4s,
  files_per_connection: 0,
  memory_per_connection: 128 << 10,
  limits: tasks.Limits { cpu: :per_slice(10s), memory: 4 << 20 },
}

pub fn handle_connection(edit connection: listener.Connection) {
  tell(edit connection, narration.banner)
  seat = take_seat(edit connection) else return
  connection.idle_timeout = forever  // A player may only watch.
  socket = connection.socket
  tasks.cancel_when(
    () => serve_player(edit connection, seat),
    () => link.wait_until_lost(socket, () => seat.outbox()),
  ) catch :draining {
    // A read takes any cancel for a shutdown, but a player who's dropped mustn't be told of one.
    fail if listener.is_draining() { listener.EndReason.draining } else { :aborted }
  }
}

fn serve_player(edit connection: listener.Connection, seat: Seat) {
  loop {
    outbox = seat.outbox()
    send_output(edit connection, seat, outbox.bytes)
    if outbox.has_overflowed { return }

    connection.mark_idle()
    request = read_request(edit connection, seat) else continue
    seat.answer(request)

    // People make typing mistakes, so a line that isn't a command doesn't end the connection.
    if request is :quit {
      return send_output(edit connection, seat, seat.outbox().bytes)
    }
  }
}

fn send_output(edit connection: listener.Connection, seat: Seat, output: [u8]) {
  for piece in output.chunks(link.max_write_size) {
    connection.send(piece)
    connection.flush()
    seat.mark_sent(piece.size)
  }
}

// Returns none if the player has something to be told before a whole line has arrived.
fn read_request(edit connection: listener.Connection, seat: Seat) -> Request? {
  line = connection.read_line_or(
    max_line_size,
    seat.output_notify(),
    () => seat.has_output(),
  ) catch :too_long {
    connection.skip_line()
    return :too_long
  }

  text = cleaning.printable_text(try line) else return :not_plain_text
  command.parse(text)
}

// Asks until it gets a name that's free. Returns none if they quit, or the party is full.
fn take_seat(edit connection: listener.Connection) -> Seat? {
  loop {
    tell(edit connection, narration.name_prompt)
    connection.mark_idle()
    line = connection.read_line(max_line_size) catch :too_long {
      connection.skip_line()
      tell(edit connection, narration.too_long)
      continue
    }

    name = parse_name(line) else {
      tell(edit connection, narration.bad_name)
      continue
    }

    // These two words are commands even here. They count as they look, as a name does.
    match command.parse(cleaning.visible(name)) {
      :play(:help) => {
        tell(edit connection, narration.help)
        continue
      }
      :quit => {
        tell(edit connection, narration.goodbye)
        return none
      }
      else => {}
    }

    return room.join(name) catch party.JoinRefusal(refusal) {
      match refusal {
        :name_taken => {
          tell(edit connection, narration.name_taken)
          continue
        }
        :too_fast => {
          tell(edit connection, narration.too_fast)
          continue
        }
        :full => {
          tell(edit connection, narration.party_full)
          return none
        }
      }
    }
  }
}

fn parse_name(line: [u8]) -> Name? { Name.of(try cleaning.printable_text(line)) }

// This is for someone who has no seat, and so no outbox.
fn tell(edit connection: listener.Connection, text: Str) { connection.send("{text}\n") }

// The listener calls this whenever a connection ends, unless handle_connection returned normally.
pub fn send_goodbye(socket: net.Conn, reason: listener.EndReason) {
  match reason {
    :full => _ = Net.write(socket, "{narration.server_full}\n")
    :draining => _ = Net.write(socket, "{narration.server_stopping}\n")
    :idle => _ = Net.write(socket, "{narration.no_name_given}\n")
    :too_long | :stopped(_) | :closed | :aborted => {}
  }
}
