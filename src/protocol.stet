// Parses a datagram into a request. README.md describes the protocol.
import ./air { Air, Gas, Mix }
import ./cherries { FreezingLimit, Kilograms, Load, WarmLimit }
import ./containers { Settings }
import ./controller { TargetCarbonDioxide, TargetOxygen, TargetTemperature }
import ./rejection { Rejection }
import ./requests { Command, ContainerId, Order, Request, Tag, TripKey }
import ./units { Ambient, Celsius, Hundredths, Percent }

// Splits "#tag request" in two. Returns none for any other datagram, which gets no reply. Replies
// don't begin with "#", so two servers can't be set to answer each other forever.
pub fn split_tag(datagram: [u8]) -> (Tag, Str)? {
  text = try datagram.utf8()
  (tag, request) = (try text.trim_end().strip_prefix("#")).cut(' ')
  (try Tag.of(tag), request else "")
}

pub fn parse(text: Str) -> Request {
  words = text.words().list()
  verb = words.first() else fail Rejection.unknown
  arguments = words[1..]
  match verb {
    "TIME" => if arguments.is_empty() { :time } else { fail Rejection.syntax }
    "ADVANCE" => :advance(parse_whole(only_word(arguments)))
    "STATUS" => :status(parse_id(only_word(arguments)))
    "LOG" => {
      (key, after) = parse_trip_and_whole(arguments, "after")
      :log(key, after)
    }
    "RECORD" => :record(parse_id_and_fields(arguments, fields => fields.whole("trip")))
    "ACK" => {
      (key, upto) = parse_trip_and_whole(arguments, "upto")
      :acknowledge(key, upto)
    }
    "ALARMS" if arguments.is_empty() => :alarms(none)
    "ALARMS" => :alarms(parse_fields(arguments, parse_page_start))
    "LOAD" => parse_order(arguments, parse_load)
    "SET" => parse_order(arguments, fields => :set(parse_settings(edit fields)))
    "UNPLUG" => parse_order(arguments, _ => :unplug)
    "PLUG" => parse_order(arguments, _ => :plug)
    "OPEN" => parse_order(arguments, _ => :open)
    "CLOSE" => parse_order(arguments, _ => :close)
    "END" => parse_order(arguments, _ => :end)
    "GAS" => parse_order(arguments, fields => :gas(parse_mix(edit fields)))
    else => fail Rejection.unknown
  }
}

// ## The words after a verb

fn only_word(words: [Str]) -> Str {
  [word] = words else fail Rejection.syntax
  word
}

// Refuses any field that `read_fields` leaves, so that a misspelled limit isn't silently replaced
// by its default.
fn parse_fields<T>(words: [Str], read_fields: fn(edit Fields) -> T fails Rejection) -> T {
  var fields = Fields.parse(words)
  values = read_fields(edit fields)
  if not fields.unread.is_empty() { fail Rejection.syntax }
  values
}

// If both the id and a field are bad, it's the field that decides the error.
fn parse_id_and_fields<T>(
  words: [Str],
  read_fields: fn(edit Fields) -> T fails Rejection,
) -> (ContainerId, T) {
  id = words.first() else fail Rejection.syntax
  values = parse_fields(words[1..], read_fields)
  (parse_id(id), values)
}

// Parses "id trip=N name=N".
fn parse_trip_and_whole(words: [Str], name: Str) -> (TripKey, Size) {
  (id, (number, value)) =
    parse_id_and_fields(words, fields => (fields.whole("trip"), fields.whole(name)))
  ((id, number), value)
}

fn parse_order(words: [Str], parse_command: fn(edit Fields) -> Command fails Rejection) -> Request {
  (id, order) = parse_id_and_fields(words, fields => Order {
    sequence: fields.whole("seq"),
    command: parse_command(edit fields),
  })

  :order(id, order)
}

// ## Values

fn parse_id(word: Str) -> ContainerId { ContainerId.of(word) else fail Rejection.syntax }

fn parse_whole(word: Str) -> Size { in_range(Size.of(word.to_int() else fail Rejection.syntax)) }

// The trip after which a page of ALARMS begins.
fn parse_page_start(edit fields: Fields) -> TripKey {
  id = fields.text("after")
  number = fields.whole("trip")
  (parse_id(id), number)
}

fn parse_load(edit fields: Fields) -> Command {
  var load = Load { kilograms: in_range(Kilograms.of(fields.whole("kg"))) }
  if fields.decimal<Celsius>("freezing_limit") is some(limit) {
    load.freezing_limit = in_range(FreezingLimit.of(limit))
  }

  if fields.decimal<Celsius>("warm_limit") is some(limit) {
    load.warm_limit = in_range(WarmLimit.of(limit))
  }

  fruit = fields.decimal<Celsius>("fruit") else fail Rejection.syntax
  :load(load, in_range(Ambient.of(fruit)), parse_settings(edit fields))
}

fn parse_settings(edit fields: Fields) -> Settings {
  Settings {
    temperature: fields.decimal<Celsius>("target").map(n => in_range(TargetTemperature.of(n))),
    oxygen: fields.decimal<Percent>("target_o2").map(n => in_range(TargetOxygen.of(n))),
    carbon_dioxide: fields.decimal<Percent>("target_co2")
      .map(n => in_range(TargetCarbonDioxide.of(n))),
    ambient: fields.decimal<Celsius>("ambient").map(n => in_range(Ambient.of(n))),
  }
}

fn parse_mix(edit fields: Fields) -> Mix {
  oxygen = in_range(Gas.of(fields.decimal<Percent>("o2") else fail Rejection.syntax))
  carbon_dioxide = in_range(Gas.of(fields.decimal<Percent>("co2") else fail Rejection.syntax))
  if oxygen + carbon_dioxide > 21 { fail Rejection.range }
  in_range(Mix.of(Air { oxygen, carbon_dioxide }))
}

fn in_range<T: Plain>(number: T?) -> T { number else fail Rejection.range }

// ## Fields

// A request's name=value fields that haven't been read yet.
type Fields { unread: Map<Text, Text> }

fn Fields.parse(words: [Str]) -> Fields {
  var unread = Map<Text, Text>()
  for word in words {
    (name, value) = word.cut('=')
    if unread.has(name) { fail Rejection.syntax }
    unread[name] = value else fail Rejection.syntax
  }

  Fields { unread }
}

// Reads a field that the request has to have.
fn Fields.text(edit self, name: Str) -> Text {
  @unread.swap_remove(name) else fail Rejection.syntax
}

fn Fields.whole(edit self, name: Str) -> Size { parse_whole(@text(name)) }

// Reads a decimal that the request may leave out.
fn Fields.decimal<D: Decimal>(edit self, name: Str) -> D? {
  value = try @unread.swap_remove(name)
  number = Hundredths.read(value) else fail Rejection.syntax
  in_range(D.from_decimal(number, :down))
}
