import ./air { Air }
import ./cherries { Limits, Load }
import ./containers { Settings }
import ./reports
import ./requests { Command }
import ./trips { Tally }

type Slot = Int where 0 <= it <= 1
type Pause = Int where 0 <= it <= 50

// A step sends a container its next command, delivers an earlier one again, or lets time pass.
type Step = command(Slot, Command) | redeliver(u8) | wait(Pause)

const ids: List<ContainerId> = ["C1", "C10"]
const loading: Command = :load(Load { kilograms: 20_000 }, 9, Settings {})

// A trip's load, and whether the container was plugged in for each of its minutes.
data Diary {
  id: ContainerId,
  load: Load,
  is_plugged_in: Bool = true,
  has_ended: Bool = false,
  minutes: List<Bool> = [],
}

fn note_command(edit diaries: List<Diary>, id: ContainerId, command: Command) {
  if command is :load(load, _, _) { diaries.push(Diary { id, load }) }
  edit diary = diaries.last_where(each => each.id == id) else panic("it was never loaded")
  if command is :plug | :unplug { diary.is_plugged_in = command is :plug }
  if command is :end { diary.has_ended = true }
}

fn Yard.accepts(edit self, id: ContainerId, order: Order) -> Bool {
  @carry_out(id, order) catch _ { return false }
  true
}

fn Yard.whole_log(self, id: ContainerId, trip: Size) -> List<Entry> {
  var entries = List<Entry>()
  loop {
    page = reports.log_page(self, id, trip, entries.size)
    if page.entries.is_empty() { return entries }
    for (_, entry) in page.entries { entries.push(entry) }
  }
}

test "each log matches a diary of its trip, whatever is delivered again" (steps: List<Step>) {
  var state = Yard {}, diaries = List<Diary>(), accepted = List<(ContainerId, Order)>()
  first_steps: List<Step> = [:command(0, loading), :command(1, loading)]
  for step in first_steps + steps {
    match step {
      :command(slot, command) => {
        id = ids[slot]
        order = Order { sequence: accepted.count(((each, _)) => each == id) + 1, command }
        if not state.accepts(id, order) { continue }
        accepted.push((id, order))
        note_command(edit diaries, id, command)
      }
      :redeliver(pick) => {
        (id, order) = accepted[Int(pick) % accepted.size]
        _ = state.accepts(id, order)
      }
      :wait(minutes) => {
        state.advance(minutes)
        for edit diary in diaries {
          if not diary.has_ended { diary.minutes.grow_by(minutes, diary.is_plugged_in) }
        }
      }
    }
  }

  for id in ids {
    for index, diary in diaries.filter(each => each.id == id) {
      expect reports.log_page(state, id, index + 1, 0).limits
        == Limits { freezing: diary.load.freezing_limit, warm: diary.load.warm_limit }

      entries = state.whole_log(id, index + 1)

      // A trip that's still running has no entry yet for its current interval.
      intervals = diary.minutes.chunks(15).filter(each => each.size == 15 or diary.has_ended)
      expect entries.size == intervals.size
      for at, interval in intervals {
        expect entries[at].tally.minutes == interval.size
        expect entries[at].tally.unplugged == interval.count(had_power => not had_power)
      }
    }
  }
}

// ## The store's rules

const first_entry: EntryKey = ("C1", 1, 1)

// C1 is on its first trip, and has one entry.
fn running_yard() -> Yard {
  var state = Yard {}
  state.carry_out("C1", Order { sequence: 1, command: loading })
  state.advance(15)
  state
}

fn Yard.entry_at(self, key: EntryKey) -> Entry { @log.get(key) else panic("there's no such entry") }

// Returns the rule for which the store would refuse a change.
fn Yard.rule_broken_by(self, change: fn(edit Yard)) -> LogLine? {
  var after = copy self, tx = saved_state.fake_tx("", Moment.epoch())
  change(edit after)
  saved_state.run_rules(self, after, edit tx)
  tx.broken_rule?.text()
}

test "the store refuses a change that removes an entry" {
  expect running_yard().rule_broken_by(state => { state.log.remove(first_entry) })
    == "a log entry is never changed or removed"
}

test "the store refuses a change to any part of an entry" {
  before = running_yard()
  entry = before.entry_at(first_entry)
  forged = each(
    Entry { ..entry, end: 16 },
    Entry { ..entry, fruit: 0 },
    Entry { ..entry, air: Air { oxygen: 5, carbon_dioxide: 12 } },
    Entry { ..entry, tally: Tally { ..entry.tally, unplugged: 1 } },
    Entry { ..entry, tally: Tally { ..entry.tally, coldest_supply: 0 } },
  )
  expect before.rule_broken_by(state => { state.log.put(first_entry, forged) })
    == "a log entry is never changed or removed"
}

test "the store refuses an entry for a trip that has ended, even once the next has begun" {
  var before = running_yard()
  before.carry_out("C1", Order { sequence: 2, command: :end })
  if each(false, true) {
    before.carry_out("C1", Order { sequence: 3, command: loading })
  }

  entry = Entry { ..before.entry_at(first_entry), end: 30 }
  expect before.rule_broken_by(state => { state.log.insert(("C1", 1, 2), entry) })
    == "only a running trip gains an entry"
}

test "the store refuses a change to an ended trip's limits" {
  var before = running_yard()
  before.carry_out("C1", Order { sequence: 2, command: :end })
  forged = Limits { freezing: -4, warm: 5 }
  expect before.rule_broken_by(state => { state.ended_limits.put(("C1", 1), forged) })
    == "an ended trip's limits never change"
  expect before.rule_broken_by(state => { state.ended_limits.remove(("C1", 1)) })
    == "an ended trip's limits never change"
}

test "the store accepts a change that logs the next intervals" {
  expect running_yard().rule_broken_by(state => state.advance(30)) is none
}
