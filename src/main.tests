// These tests run the real main on a simulated network, disk and clock.
import server/scenarios { checkpoint, power_loss, send_sigterm, start, udp_connect_to, write_bytes }

with scenarios

fn with_server(scenario: fn()) { scenarios.run(main, settings: ["--port", "8090"], scenario) }

// Sends a datagram and returns the reply, which is empty if there wasn't one.
fn exchange(client: Str, datagram: [u8]) -> Text {
  udp_connect_to(client, 8090)
  write_bytes(client, datagram, 10s).bytes().utf8_lossy()
}

// Sends a request with a tag, and returns the reply without it.
fn ask(request: Str, client: Str = "yard") -> Text {
  exchange(client, "#t {request}").replace(" #t ", " ").trim_end()
}

test "a reply repeats its request's tag" {
  with_server(() => {
    expect exchange("yard", "#a1 LOAD C1 kg=20000\n") == "OK #a1 container=C1\n"
    expect exchange("yard", "#a2 DANCE") == "ERR #a2 unknown\n"
  })
}

test "a datagram that isn't a request gets no reply" {
  with_server(() => {
    expect exchange("yard", "ERR #a unknown\n") == ""
    expect exchange("yard", ['#', 0xff]) == ""
    expect exchange("yard", "#a DANCE".pad_end(1_401)) == ""
    expect exchange("yard", "#a DANCE".pad_end(1_400)) == "ERR #a unknown\n"
  })
}

test "a shutdown is prompt and clean" {
  with_server(() => {
    since = checkpoint()
    send_sigterm()
    expect since.exit_codes() == [0] and checkpoint().at - since.at < 1000
  })
}

test "a loaded container survives a power failure" {
  with_server(() => {
    expect ask("LOAD C1 kg=20000") == "OK container=C1"
    power_loss()
    start([])
    expect ask("LOAD C1 kg=100") == "ERR loaded"
  })
}
