// Handles one connection. A page or a declaration gets its reply only once it's on disk.
import cores
import net
import tasks
import server/listener
import server/rules
import server/saved_state
import server/slots
import ./days { Span }
import ./protocol
import ./report { Topic }
import ./scan { Scan }
import ./series { Declaration }
import ./state { Outcome, Receipt, State, database }

const max_line_size = 256

// Working out a list takes a copy of the whole collection, so archivists take turns.
const max_lists_at_once = 2
const max_wait_for_turn = 30s

pub const options: listener.Options = listener.Options {
  limits: tasks.Limits { cpu: :per_slice(60s) },  // At the quotas, a list nears the usual 10 s.
  idle_timeout: 30m,  // A station is silent while its operator changes reels.
  request_read_timeout: 30s,
  shutdown_timeout: 4s,
}

pub fn handle_connection(edit connection: listener.Connection) {
  loop {
    connection.mark_idle()  // A shutdown doesn't wait for a connection that is between requests.
    request = protocol.parse(connection.read_line(max_line_size)) catch protocol.BadLine(reason) {
      connection.send("ERR {reason.name}\n")

      // The client may be speaking another protocol, so its later lines mustn't run as commands.
      if reason is :command { return }
      continue
    }

    match request {
      :page(scan) => connection.send("{save(scan)}\n")
      :list(topic, period) => connection.send(listing(topic, period) else "ERR busy\n")
      :declare(declaration) => connection.send("{declare(declaration)}\n")
      :numberings => connection.send(framed(report.declared(database.state().numberings())))
    }
  }
}

// Returns the reply.
fn save(scan: Scan) -> Str {
  // A page is only confirmed after the store has saved it.
  claim if result.starts_with("OK") {
    any saved_state.Database<State>.change<Receipt>(_, _) returned receipt { receipt is not :full }
  }

  receipt = database.change(rules.no_caller(), (state, _) => state.record(scan)) catch e {
    Log.line("can't save a page: {e}")
    return "ERR down"
  }

  match receipt {
    :new => "OK new"
    :rescan => "OK rescan"
    :full => "ERR full"
  }
}

// Returns the reply.
fn declare(declaration: Declaration) -> Str {
  // A declaration is only confirmed after the store has saved it.
  claim if result.starts_with("OK") {
    any saved_state.Database<State>.change<Outcome>(_, _) returned outcome { outcome is not :full }
  }

  outcome = database.change(rules.no_caller(), (state, _) => state.declare(declaration)) catch e {
    Log.line("can't save a declaration: {e}")
    return "ERR down"
  }

  match outcome {
    :changed => "OK changed"
    :same => "OK same"
    :full => "ERR full"
  }
}

// Returns the reply, or none if the server is too busy. It shows the collection at one moment, and
// stations are served while it's worked out.
fn listing(topic: Topic, period: Span) -> Text? {
  try slots.run_when_free("lists", () => max_lists_at_once, max_wait_for_turn, () => {
    saved = database.state()
    (sheaves, numberings) = (saved.all_sheaves(), saved.numberings())
    cores.compute(() => framed(report.list(sheaves, numberings, topic, period)))
  })
}

fn framed(lines: [Text]) -> Text {
  var reply = "OK {lines.size}\n"
  for line in lines { reply.add("{line}\n") }
  reply
}

pub fn send_goodbye(socket: net.Conn, reason: listener.EndReason) {
  match reason {
    :full => _ = Net.write(socket, "ERR busy\n")
    :too_long => _ = Net.write(socket, "ERR long\n")
    :draining | :idle | :stopped(_) | :closed | :aborted => {}
  }
}
