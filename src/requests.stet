// What the yard software can ask for.
import ./air { Mix }
import ./cherries { Load }
import ./containers { Settings }
import ./units { Ambient }

pub type ContainerId = Text where is_name(it)

// Names a trip, by its container and its number.
pub type TripKey = (ContainerId, Int)

// The client picks a tag for each request, and the reply repeats it.
pub type Tag = Text where is_name(it)

pub type Request =
  | time
  | advance(minute: Size)
  | status(id: ContainerId)
  | log(key: TripKey, after: Size)
  | record(key: TripKey)
  | acknowledge(key: TripKey, upto: Size)
  | alarms(after: TripKey?)
  | order(id: ContainerId, order: Order)

pub type Command =
  | load(load: Load, fruit: Ambient, settings: Settings)
  | set(settings: Settings)
  | unplug
  | plug
  | open
  | close
  | end
  | gas(mix: Mix)

// The network can repeat and reorder datagrams, so each container's commands are numbered from 1.
pub data Order { sequence: Size, command: Command }

fn is_name(text: Str) -> Bool {
  1 <= text.size <= 32 and text.bytes.all(c => c.is_letter() or c.is_digit() or c == '-')
}
