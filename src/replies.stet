// Words the replies. README.md explains their fields.
import ./containers { Container }
import ./physics { Activity, Climate }
import ./units { Hundredths }
import ./yard { Report }

pub fn status(report: Report) -> Text {
  heading = "container={report.id} seq={report.sequence} now={report.now}"
  "{heading}\n{container_lines(report.container)}"
}

fn container_lines(container: Container) -> Text {
  Climate { load, ambient, fruit, air } = container.climate
  targets = container.targets
  """
    kg={load.kilograms} freezing_limit={shown(load.freezing_limit)} warm_limit={shown(load.warm_limit)}
    target={shown(targets.temperature)} target_o2={shown(targets.oxygen)} target_co2={shown(targets.carbon_dioxide)}
    fruit={shown(fruit)} o2={shown(air.oxygen)} co2={shown(air.carbon_dioxide)} ambient={shown(ambient)}
    door={container.door.name} power={on_or_off(container.is_plugged_in)} {activity_fields(container.activity())}
    """
}

fn activity_fields(activity: Activity) -> Text {
  supply: Text = if activity is :running(commanded, _) { shown(commanded) } else { "off" }
  "supply={supply} vent={on_or_off(activity.vents())} scrubber={on_or_off(activity.scrubs())}"
}

fn on_or_off(is_on: Bool) -> Str {
  if is_on { "on" } else { "off" }
}

fn shown<D: Decimal>(reading: D) -> Text {
  rounded = Hundredths.from_decimal(reading, :half_even) else panic("fewer places always fit")
  rounded.text()
}
