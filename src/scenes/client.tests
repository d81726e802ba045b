// How a scene talks to the server, and reads its replies.
import server/scenarios { set_disk_fault, udp_connect_to, write_bytes }

// Sends a datagram and returns the reply, which is empty if there wasn't one.
pub fn exchange(client: Str, datagram: [u8]) -> Text {
  udp_connect_to(client, 8090)
  write_bytes(client, datagram, 10s).bytes().utf8_lossy()
}

// Sends a request with a tag, and returns the reply without it.
pub fn ask(request: Str, client: Str = "yard") -> Text {
  exchange(client, "#t {request}").replace(" #t ", " ").trim_end()
}

pub fn tell(request: Str) { expect ask(request).starts_with("OK ") }

pub fn tell_all(requests: [Str]) {
  for request in requests { tell(request) }
}

// Expects neither a request nor a repeat of it to be confirmed while the disk is still busy, and
// runs `meanwhile`. It then waits for the OK.
pub fn tell_on_slow_disk(request: Str, meanwhile: fn()) {
  set_disk_fault(:slow(5s))
  for client in ["first", "repeat"] {
    udp_connect_to(client, 8090)
    expect write_bytes(client, "#t {request}", 1s).bytes().is_empty()
  }

  meanwhile()
  expect write_bytes("repeat", "#t {request}", 30s).bytes().starts_with("OK ")
  set_disk_fault(:ok)
}

// Runs the yard up to the end of that day, counted from minute 0. One ADVANCE goes a day at most.
pub fn advance_to_day(last: Int) {
  for day in 1..=last { tell("ADVANCE {day * 1440}") }
}

// The lines of a reply that follow its heading.
pub fn body(request: Str) -> Text {
  reply = ask(request)
  expect reply.starts_with("OK ")
  reply.cut('\n').1 else ""
}

// Returns the first value of each of the named fields.
pub fn fields(reply: Str, names: Str) -> Text {
  values = names.words().map(name => {
    field = reply.words().first_where(word => word.starts_with("{name}="))
      else panic("there's no {name} in: {reply}")
    Text(field[name.size + 1..])
  })

  values.join(" ")
}

pub fn number(reply: Str, name: Str) -> Int {
  fields(reply, name).to_int() else panic("not a number")
}

// Returns the named fields of each log entry in a reply.
pub fn entries(reply: Str, names: Str) -> List<Text> {
  reply.lines().filter(line => line.starts_with("entry=")).map(line => fields(line, names))
}
