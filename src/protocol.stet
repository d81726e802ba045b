// Parses a datagram into a request. README.md describes the protocol.
import ./air { Air, Gas, Mix }
import ./cherries { FreezingLimit, Kilograms, Load, WarmLimit }
import ./containers { Settings }
import ./controller { TargetCarbonDioxide, TargetOxygen, TargetTemperature }
import ./rejection { Rejection }
import ./requests { Command, ContainerId, Order, Request, Tag }
import ./units { Ambient, Celsius, Hundredths, Percent }

// Splits "#tag request" in two. Returns none for any other datagram, which gets no reply. Replies
// don't begin with "#", so two servers can't be set to answer each other forever.
pub fn split_tag(datagram: [u8]) -> (Tag, Str)? {
  text = try datagram.utf8()
  (tag, request) = (try text.trim_end().strip_prefix("#")).cut(' ')
  (try Tag.of(tag), request else "")
}

pub fn parse(text: Str) -> Request {
  words = text.words().list()
  match words[..] {
    ["TIME"] => :time
    ["ADVANCE", minute] => :advance(parse_whole(minute))
    ["STATUS", id] => :status(parse_id(id))
    ["LOG", id, ..] => parse_log(id, words[2..])
    ["RECORD", id, ..] => parse_record(id, words[2..])
    ["ACK", id, ..] => parse_ack(id, words[2..])
    ["ALARMS"] => :alarms(none)
    ["ALARMS", ..] => parse_alarms(words[1..])
    ["LOAD", id, ..] => parse_order(id, words[2..], fields => {
      load = parse_load(edit fields)
      fruit = fields.decimal<Celsius>("fruit") else fail Rejection.syntax
      :load(load, in_range(Ambient.of(fruit)), parse_settings(edit fields))
    })
    ["SET", id, ..] => parse_order(id, words[2..], fields => :set(parse_settings(edit fields)))
    ["UNPLUG", id, ..] => parse_order(id, words[2..], _ => :unplug)
    ["PLUG", id, ..] => parse_order(id, words[2..], _ => :plug)
    ["OPEN", id, ..] => parse_order(id, words[2..], _ => :open)
    ["CLOSE", id, ..] => parse_order(id, words[2..], _ => :close)
    ["END", id, ..] => parse_order(id, words[2..], _ => :end)
    ["GAS", id, ..] => parse_order(id, words[2..], fields => :gas(parse_mix(edit fields)))
    [verb, ..] if is_verb(verb) => fail Rejection.syntax
    else => fail Rejection.unknown
  }
}

fn is_verb(word: Str) -> Bool {
  word is "TIME" | "ADVANCE" | "STATUS" | "LOG" | "LOAD" | "SET" | "UNPLUG" | "PLUG" | "OPEN"
    | "CLOSE" | "END" | "GAS" | "RECORD" | "ACK"
}

fn parse_log(id: Str, words: [Str]) -> Request {
  var fields = Fields.parse(words)
  number = fields.whole("trip")
  after = fields.whole("after")
  fields.finish()
  :log((parse_id(id), number), after)
}

fn parse_record(id: Str, words: [Str]) -> Request {
  var fields = Fields.parse(words)
  number = fields.whole("trip")
  fields.finish()
  :record((parse_id(id), number))
}

fn parse_ack(id: Str, words: [Str]) -> Request {
  var fields = Fields.parse(words)
  number = fields.whole("trip")
  upto = fields.whole("upto")
  fields.finish()
  :acknowledge((parse_id(id), number), upto)
}

fn parse_alarms(words: [Str]) -> Request {
  var fields = Fields.parse(words)
  id = fields.text("after")
  number = fields.whole("trip")
  fields.finish()
  :alarms((parse_id(id), number))
}

fn parse_order(
  id: Str,
  words: [Str],
  parse_command: fn(edit Fields) -> Command fails Rejection,
) -> Request {
  var fields = Fields.parse(words)
  order = Order { sequence: fields.whole("seq"), command: parse_command(edit fields) }

  fields.finish()
  :order(parse_id(id), order)
}

fn parse_id(word: Str) -> ContainerId { ContainerId.of(word) else fail Rejection.syntax }

fn parse_whole(word: Str) -> Size { in_range(Size.of(word.to_int() else fail Rejection.syntax)) }

fn parse_load(edit fields: Fields) -> Load {
  var load = Load { kilograms: in_range(Kilograms.of(fields.whole("kg"))) }
  if fields.decimal<Celsius>("freezing_limit") is some(limit) {
    load.freezing_limit = in_range(FreezingLimit.of(limit))
  }

  if fields.decimal<Celsius>("warm_limit") is some(limit) {
    load.warm_limit = in_range(WarmLimit.of(limit))
  }

  load
}

fn parse_settings(edit fields: Fields) -> Settings {
  Settings {
    temperature: fields.decimal<Celsius>("target").map(n => in_range(TargetTemperature.of(n))),
    oxygen: fields.decimal<Percent>("target_o2").map(n => in_range(TargetOxygen.of(n))),
    carbon_dioxide: fields.decimal<Percent>("target_co2")
      .map(n => in_range(TargetCarbonDioxide.of(n))),
    ambient: fields.decimal<Celsius>("ambient").map(n => in_range(Ambient.of(n))),
  }
}

fn parse_mix(edit fields: Fields) -> Mix {
  oxygen = in_range(Gas.of(fields.decimal<Percent>("o2") else fail Rejection.syntax))
  carbon_dioxide = in_range(Gas.of(fields.decimal<Percent>("co2") else fail Rejection.syntax))
  if oxygen + carbon_dioxide > 21 { fail Rejection.range }
  in_range(Mix.of(Air { oxygen, carbon_dioxide }))
}

fn in_range<T: Plain>(number: T?) -> T { number else fail Rejection.range }

// A request's name=value fields that haven't been read yet.
type Fields { unread: Map<Text, Text> }

fn Fields.parse(words: [Str]) -> Fields {
  var unread = Map<Text, Text>()
  for word in words {
    (name, value) = word.cut('=')
    if unread.has(name) { fail Rejection.syntax }
    unread[name] = value else fail Rejection.syntax
  }

  Fields { unread }
}

// Reads a field that the request has to have.
fn Fields.text(edit self, name: Str) -> Text {
  @unread.swap_remove(name) else fail Rejection.syntax
}

fn Fields.whole(edit self, name: Str) -> Size { parse_whole(@text(name)) }

// Reads a decimal that the request may leave out.
fn Fields.decimal<D: Decimal>(edit self, name: Str) -> D? {
  value = try @unread.swap_remove(name)
  number = Hundredths.read(value) else fail Rejection.syntax
  in_range(D.from_decimal(number, :down))
}

// Refuses any field that's left, so that a misspelled limit isn't silently replaced by its default.
fn Fields.finish(self) {
  if not @unread.is_empty() { fail Rejection.syntax }
}
