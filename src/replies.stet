// Words the replies. README.md explains their fields.
import ./air { Air }
import ./alarms { Alarm, Summary }
import ./cherries { Limits }
import ./containers { Container }
import ./endurance
import ./physics { Activity, Climate }
import ./reports { AlarmPage, LogPage, Status, TripRecord }
import ./requests { TripKey }
import ./trips { Entry }
import ./units { Celsius, Hundredths }

pub fn status(report: Status) -> Text {
  heading = "{log_heading(report.log)} seq={report.sequence} now={report.now}"
  body = report.container.map(container => container_lines(container)) else "ended=yes"
  ([heading, body] + entry_lines(report.log)).join("\n")
}

pub fn log_page(page: LogPage) -> Text {
  limits =
    page.limits.map(known => limit_fields(known)) else "freezing_limit=unknown warm_limit=unknown"
  heading = "{log_heading(page)} {limits}"
  ([heading] + entry_lines(page)).join("\n")
}

fn limit_fields(limits: Limits) -> Text {
  "freezing_limit={shown(limits.freezing)} warm_limit={shown(limits.warm)}"
}

fn log_heading(page: LogPage) -> Text { "{trip_fields(page.key)} entries={page.entry_count}" }

fn trip_fields(key: TripKey) -> Text { "container={key.0} trip={key.1}" }

fn entry_lines(page: LogPage) -> List<Text> {
  page.entries.map(((number, entry)) => entry_line(number, entry))
}

fn entry_line(number: Int, entry: Entry) -> Text {
  tally = entry.tally
  "entry={number} end={entry.end} minutes={tally.minutes} {readings(entry.fruit, entry.air)}"
    + " min_supply={tally.coldest_supply.map(supply => shown(supply)) else "off"}"
    + " unplugged={tally.unplugged} vented={tally.vented} scrubbed={tally.scrubbed}"
    + " open={tally.open}"
}

fn readings(fruit: Celsius, inside: Air) -> Text {
  "fruit={shown(fruit)} o2={shown(inside.oxygen)} co2={shown(inside.carbon_dioxide)}"
}

fn container_lines(container: Container) -> Text {
  Climate { load, ambient, fruit, air: inside } = container.climate
  targets = container.targets
  estimate = endurance.estimate(container)
  """
    kg={load.kilograms} {limit_fields(load.limits())}
    target={shown(targets.temperature)} target_o2={shown(targets.oxygen)} target_co2={shown(targets.carbon_dioxide)}
    {readings(fruit, inside)} ambient={shown(ambient)}
    door={container.door.name} power={on_or_off(container.is_plugged_in)} {activity_fields(container.activity())}
    safe_unplugged={estimate.minutes} hazard={estimate.hazard?.name else "none"}
    """
}

fn activity_fields(activity: Activity) -> Text {
  supply: Text = if activity is :running(commanded, _) { shown(commanded) } else { "off" }
  "supply={supply} vent={on_or_off(activity.vents())} scrubber={on_or_off(activity.scrubs())}"
}

pub fn trip_record(report: TripRecord) -> Text {
  TripRecord { key, now, record } = report
  heading = "{trip_fields(key)} now={now} checked={record.checked} acked={record.acked}"
  lines = Alarm.all.filter_map(alarm => alarm_line(alarm, try record.summary(alarm)))
  ([heading] + lines).join("\n")
}

fn alarm_line(alarm: Alarm, summary: Summary) -> Text {
  "alarm={alarm.name} active={if summary.is_active { "yes" } else { "no" }}"
    + " first={summary.first} last={summary.last} minutes={summary.minutes}"
    + (summary.worst.map(worst => " worst={shown(worst)}") else "")
}

pub fn alarm_page(page: AlarmPage) -> Text {
  heading = "now={page.now} listed={page.listed}"
  ([heading] + page.trips.map(report => listed_line(report))).join("\n")
}

fn listed_line(report: TripRecord) -> Text {
  active = alarm_names(alarm => report.record.is_active(alarm))
  past = alarm_names(alarm => report.record.is_past(alarm))
  "{trip_fields(report.key)} active={active} past={past}"
}

fn alarm_names(is_wanted: fn(Alarm) -> Bool) -> Text {
  names = Alarm.all.filter(is_wanted).map(alarm => alarm.name)
  if names.is_empty() { "none" } else { names.join(",") }
}

fn on_or_off(is_on: Bool) -> Str {
  if is_on { "on" } else { "off" }
}

fn shown<D: Decimal>(reading: D) -> Text {
  rounded = Hundredths.from_decimal(reading, :half_even) else panic("fewer places always fit")
  rounded.text()
}
