// Answers datagrams. A command gets its reply only once it's safely on disk.
import error
import net
import tasks
import server/rules
import server/saved_state
import server/store
import ./protocol
import ./rejection { Rejection }
import ./replies
import ./reports
import ./requests { Request, Tag }
import ./yard { database }
import ./yard_clock

// This fits in one packet on any common network. A longer request is dropped.
pub const max_datagram_size = 1_400

data Datagram { sender: net.Peer, bytes: List<u8> }

// Gives each datagram a task of its own, until it's canceled or the socket fails.
pub fn serve(socket: net.Socket) {
  tasks.workers<Datagram>(
    limits: tasks.request_limits,
    () => next_datagram(socket),
    datagram => handle_datagram(socket, datagram),
  )
}

fn next_datagram(socket: net.Socket) -> tasks.Next<Datagram> {
  var bytes = List<u8>()
  match Udp.receive(socket, edit bytes, max_datagram_size) {
    :ok(_, sender) => :ok(Datagram { sender, bytes })
    :refused | :timed_out => :not_yet
    :closed | :canceled | :malformed => :done
  }
}

fn handle_datagram(socket: net.Socket, datagram: Datagram) {
  (tag, request) = protocol.split_tag(datagram.bytes) else return

  // A reply that can't be sent is like one that's lost, and the client will ask again.
  _ = Udp.reply(socket, datagram.sender, reply_to(tag, request))
}

fn reply_to(tag: Tag, request: Str) -> Text {
  answer = respond(protocol.parse(request)) catch e {
    match e {
      Rejection(reason) => return "ERR #{tag} {reason.name}\n"
      error.Error(failure) => {
        Log.line("the store failed: {failure}")
        return "ERR #{tag} down\n"
      }
    }
  }

  "OK #{tag} {answer}\n"
}

fn respond(request: Request) -> Text {
  // **A command** is confirmed only after the store has saved a change that carried it out.
  claim if succeeds and request is :order(id, order) {
    yard.Yard.carry_out(id: id, order: order) returned _ and saved_state.Database.change returned _
  }

  // So is an ACK.
  claim if succeeds and request is :acknowledge(key, upto) {
    yard.Yard.acknowledge(key: key, upto: upto) returned _
      and saved_state.Database.change returned _
  }

  match request {
    :time => "now={database.state().now}"
    :advance(minute) => {
      yard_clock.advance_to(minute)
      "now={database.state().now}"
    }
    :status(id) =>
      replies.status(store.read_state(database.state(), state => reports.status(state, id)))
    :log(key, after) => replies.log_page(
      store.read_state(database.state(), state => reports.log_page(state, key, after))
    )
    :record(key) => replies.trip_record(
      store.read_state(database.state(), state => reports.trip_record(state, key))
    )
    :acknowledge(key, upto) => {
      report = database.change(rules.no_caller(), (state, _) => {
        state.acknowledge(key, upto)
        reports.trip_record(state, key)
      })

      replies.trip_record(report)
    }
    :alarms(after) => replies.alarm_page(
      store.read_state(database.state(), state => reports.alarm_page(state, after))
    )
    :order(id, order) => {
      report = database.change(rules.no_caller(), (state, _) => {
        state.carry_out(id, order)
        reports.status(state, id)
      })

      replies.status(report)
    }
  }
}
