test "fields may come in any order, and those with defaults may be left out" {
  load = Load { kilograms: 900, freezing_limit: -2.25, warm_limit: 4 }
  expect parse("LOAD C1 warm_limit=4 kg=900 fruit=3 seq=1 freezing_limit=-2.25 target_o2=7.5")
    == :order("C1", Order { sequence: 1, command: :load(load, 3, Settings { oxygen: 7.5 }) })
}

expect parse("PLUG C1") fails :syntax
expect parse("PLUG C1 seq=2 target=1") fails :syntax
expect parse("ADVANCE -1") fails :range
expect parse("STATUS") fails :syntax
expect parse("STATUS a=b") fails :syntax

test "a field that's missing, repeated, unexpected or malformed is refused" {
  fields = each("", "kg", "kg=", "kg=1 kg=1", "kg=1.5", "kg=1 freezing=-1", "kg=1 warm_limit=1.234")
  expect parse("LOAD C1 seq=1 fruit=0 {fields}") fails :syntax
}

test "a number that's out of range is refused" {
  fields = each(
    "kg=0",
    "kg=28001",
    "kg=1 freezing_limit=0.01",
    "kg=1 warm_limit=9999999999999999",
    "kg=1 target_o2=2.99",
    "kg=1 target_co2=15.01",
    "kg=1 ambient=51",
  )
  expect parse("LOAD C1 seq=1 fruit=0 {fields}") fails :range
}

test "a number that's out of range is reported before a bad id, or a field that's left over" {
  request = each(
    "LOG C_1 trip=1 after=-1 upto=1",
    "RECORD C_1 trip=-1 upto=1",
    "ACK C_1 trip=1 upto=-1 after=1",
    "ALARMS after=C_1 trip=-1 upto=1",
    "SET C_1 seq=2 ambient=51 upto=1",
  )
  expect parse(request) fails :range
}

expect parse("ADVANCE -1 5") fails :syntax

test "no datagram makes the parser panic" (datagram: List<u8>, text: Text) {
  _ = split_tag(datagram)
  _ = parse(text) catch _ {}
  _ = parse("LOAD C1 seq=1 kg=1 warm_limit={text}") catch _ {}
  _ = parse("GAS C1 seq=1 o2=5 co2={text}") catch _ {}
}

expect parse("RECORD C1 trip=2") == :record(("C1", 2))
expect parse("RECORD C1 trip=-1") fails :range
expect parse("ACK C1 upto=9 trip=2") == :acknowledge(("C1", 2), 9)
expect parse("ACK C1 trip=1 upto=-1") fails :range
expect parse("ALARMS trip=0 after=C1") == :alarms(("C1", 0))
expect parse("ALARMS after=C1 trip=-1") fails :range

test "a request about alarms is refused if a field is missing, repeated, unexpected or malformed" {
  request = each(
    "RECORD",
    "RECORD C1",
    "RECORD C1 trip=x",
    "RECORD C1 trip=1 after=0",
    "ACK",
    "ACK C1 trip=1",
    "ACK C1 upto=1",
    "ACK C1 trip=1 upto=1.5",
    "ACK C1 trip=1 upto=1 upto=1",
    "ACK C1 trip=1 upto=1 seq=2",
    "ALARMS C1",
    "ALARMS after=C1",
    "ALARMS trip=1",
    "ALARMS after= trip=1",
    "ALARMS after=C_1 trip=1",
    "ALARMS after=C1 trip=1 upto=1",
  )
  expect parse(request) fails :syntax
}

test "a mix may be at any edge of its ranges" {
  (o2, co2) = each((3, 0), (3, 15), (6, 15), (20, 0), (20, 1))
  mix = Air { oxygen: Percent(o2), carbon_dioxide: Percent(co2) }
  expect parse("GAS C1 co2={co2} seq=2 o2={o2}")
    == :order("C1", Order { sequence: 2, command: :gas(mix) })
}

expect parse("GAS C1 seq=2 o2=9.01 co2=11.99")
  == :order("C1", Order { sequence: 2, command: :gas(Air { oxygen: 9.01, carbon_dioxide: 11.99 }) })

test "a mix that's out of range is refused" {
  fields = each("o2=-3 co2=0", "o2=20 co2=1.01", "o2=22 co2=-1", "o2=9999999999999999 co2=0")
  expect parse("GAS C1 seq=2 {fields}") fails :range
}

test "a GAS is refused if a field is missing, repeated, unexpected or malformed" {
  request = each(
    "GAS",
    "GAS C1 seq=2",
    "GAS C1 seq=2 co2=12",
    "GAS C1 o2=5 co2=12",
    "GAS C1 seq=2 o2=5 o2=5 co2=12",
    "GAS C1 seq=2 o2=5 co2=12 target_o2=5",
    "GAS C1 seq=2 o2=5.001 co2=12",
    "GAS C1 seq=2 o2=5 co2=",
  )
  expect parse(request) fails :syntax
}
