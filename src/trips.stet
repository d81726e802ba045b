// A container's trip, and the log entry that sums up each interval of it.
must not panic

import bytes { Bytes }
import json { Json }
import ./air { Air }
import ./cherries { FruitTemperature }
import ./containers { Container }
import ./physics { Supply }
import ./watches { Watch }

pub const interval_minutes = 15

pub type Minutes = Int where 0 <= it <= interval_minutes

// How the minutes of one interval were spent.
pub data Tally {
  minutes: Minutes = 0,
  unplugged: Minutes = 0,
  vented: Minutes = 0,
  scrubbed: Minutes = 0,
  open: Minutes = 0,
  coldest_supply: Supply? = none,  // This is none if the unit never ran.
} where unplugged <= minutes and vented <= minutes and scrubbed <= minutes and open <= minutes

// `end` is the yard's time when the interval ended, which is when the readings were taken.
pub data Entry { end: Size, tally: Tally, fruit: FruitTemperature, air: Air }

pub type Trip {
  pub readonly number: Size,  // A container's trips are numbered from 1.
  pub readonly start: Size,
  pub container: Container,
  pub readonly tally: Tally = Tally {},  // The interval that isn't in the log yet.
  pub watch: Watch = Watch.new(),
} where tally.minutes < interval_minutes

pub Trip is Json, Bytes

pub fn Trip.new(number: Size, start: Size, container: Container) -> Trip {
  Trip { number, start, container }
}

// Runs the minute that ends at `now`, and returns an entry if that completes an interval.
pub fn Trip.pass_minute(edit self, now: Size) -> Entry? {
  // The container takes the same step that its estimate foresaw.
  claim @container == (old @container).after_minute()

  // The minute is counted as it was spent. Otherwise a log could look safe by leaving things out.
  claim (result?.tally else @tally).adds_minute(old @tally, old @container)
  claim if result is some(entry) { @is_read_by(entry) and @tally == Tally {} }

  tally = @tally.with_minute_of(@container)
  @container = @container.after_minute()
  if tally.minutes < interval_minutes {
    @tally = tally
    return none
  }

  @tally = Tally {}
  @entry(now, tally)
}

// The entry for an interval that's cut short by ending the trip, if any of it has passed.
pub fn Trip.closing_entry(self, now: Size) -> Entry? {
  claim if result is some(entry) { @is_read_by(entry) and entry.tally == @tally }

  if @tally.minutes > 0 { @entry(now, @tally) } else { none }
}

fn Trip.entry(self, end: Size, tally: Tally) -> Entry {
  Entry { end, tally, fruit: @container.climate.fruit, air: @container.climate.air }
}

fn Tally.with_minute_of(self, container: Container) -> Tally {
  require @minutes < interval_minutes

  activity = container.activity()
  var tally = Tally { ..self, minutes: @minutes + 1 }
  if not container.is_plugged_in { tally.unplugged += 1 }
  if activity.vents() { tally.vented += 1 }
  if activity.scrubs() { tally.scrubbed += 1 }
  if activity is :door_open { tally.open += 1 }
  if activity is :running(supply, _) {
    tally.coldest_supply = min(supply, @coldest_supply else supply)
  }

  tally
}

// ## What the claims mean

pub spec fn Trip.is_read_by(self, entry: Entry) -> Bool {
  entry.fruit == @container.climate.fruit and entry.air == @container.climate.air
}

pub spec fn Tally.adds_minute(self, earlier: Tally, container: Container) -> Bool {
  activity = container.activity()
  has_coldest_supply = match (activity, earlier.coldest_supply) {
    (:running(supply, _), some(coldest)) => @coldest_supply == min(supply, coldest)
    (:running(supply, _), none) => @coldest_supply == supply
    (_, coldest) => @coldest_supply == coldest
  }

  has_coldest_supply
    and @minutes == earlier.minutes + 1
    and @unplugged == earlier.unplugged + one_if(not container.is_plugged_in)
    and @vented == earlier.vented + one_if(activity.vents())
    and @scrubbed == earlier.scrubbed + one_if(activity.scrubs())
    and @open == earlier.open + one_if(container.door is :open)
}

spec fn one_if(condition: Bool) -> Int {
  if condition { 1 } else { 0 }
}
