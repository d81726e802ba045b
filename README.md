# Breathing Fruit Containers

A UDP server that simulates refrigerated containers of cherries, for an exporter's yard software to poll and command.

The fruit uses oxygen and gives off carbon dioxide and heat, faster when it's warm. Each minute, each container chooses how hard to cool and whether to vent or scrub. Both of those add heat, so a warm load gets only as much fresh air as it needs to stay safe, and a cooled one is held at its gas targets. The numbers are plausible for a 40-foot container, but aren't calibrated against a real one.

## Running it

    stet build
    tmp/main --port 7400 --data data --speed 0

`--speed` is simulated minutes per real minute, up to 3600, and is 1 by default. With 0, only `ADVANCE` moves the time. The server listens on 127.0.0.1, and has no sign-in. In another terminal, with bash:

    exec 3<> /dev/udp/127.0.0.1/7400
    ask() { echo "$1" >&3; timeout 10 dd bs=1400 count=1 status=none <&3; }
    ask '#1 LOAD C1 seq=1 kg=20000 fruit=4 ambient=28'
    ask '#2 ADVANCE 20'
    ask '#3 UNPLUG C1 seq=2'
    ask '#4 ADVANCE 45'
    ask '#5 STATUS C1'

The last reply is:

    OK #5 container=C1 trip=1 entries=3 seq=2 now=45
    kg=20000 freezing_limit=-1.50 warm_limit=5.00
    target=0.00 target_o2=5.00 target_co2=12.00
    fruit=3.92 o2=20.71 co2=0.23 ambient=28.00
    door=locked power=off supply=off vent=off scrubber=off
    safe_unplugged=781 hazard=too_warm
    entry=1 end=15 minutes=15 fruit=3.92 o2=20.84 co2=0.10 min_supply=-1.50 unplugged=0 vented=0 scrubbed=0 open=0
    entry=2 end=30 minutes=15 fruit=3.90 o2=20.78 co2=0.16 min_supply=-1.50 unplugged=10 vented=0 scrubbed=0 open=0
    entry=3 end=45 minutes=15 fruit=3.92 o2=20.71 co2=0.23 min_supply=off unplugged=15 vented=0 scrubbed=0 open=0

## The protocol

A request is one datagram of text, of up to 1,400 bytes, which begins with `#` and a tag of your choice. The reply is one datagram, `OK #tag …` or `ERR #tag reason`. Anything without a tag is ignored. Tags and container ids have 1 to 32 letters, digits and hyphens. Times are simulated minutes.

| Request | What it does |
|-|-|
| `TIME` | Gives the yard's time. |
| `ADVANCE minute` | Runs the whole yard up to that time, which is at most a day ahead. |
| `STATUS id` | Gives the container's status, its estimate and its last 4 log entries. |
| `LOG id trip=N after=N` | Gives a trip's limits, and up to 8 entries of its log. Start with `after=0`. |
| `LOAD id seq=N kg=N fruit=T …` | Starts a trip, plugged in, locked and full of fresh air. It takes any field below. |
| `SET id seq=N …` | Changes `target`, `target_o2`, `target_co2` or `ambient`. |
| `UNPLUG id seq=N`, `PLUG id seq=N` | Cuts or restores power. Without it, nothing cools, vents or scrubs. |
| `OPEN id seq=N` | Asks to open the door. **OK doesn't mean that it's open:** poll until `door=airing` becomes `door=open`. |
| `CLOSE id seq=N` | Locks the door, or withdraws the request to open it. |
| `GAS id seq=N o2=P co2=P` | Replaces the air with that mix, at once, with or without power. |
| `END id seq=N` | Ends the trip. Its log is kept, and the status says `ended=yes`. |
| `ALARMS`, `ALARMS after=id trip=N` | Lists up to 8 trips that need attention, from the start or after that one. |
| `RECORD id trip=N` | Gives a trip's alarms, whether it's running or has ended. |
| `ACK id trip=N upto=M` | Says that someone has seen that trip's alarms up to minute M, which can't be later than now. It's answered with the record once it's on disk, takes no `seq`, and is safe to repeat. |

`seq` numbers each container's commands from 1, across all of its trips, and the status shows the last one used. A command is answered with the status once it's on disk. If no reply comes, send the same request again, which is always safe. A refused command doesn't use up its number, so a delayed copy of one that was sent too early can still be carried out. To avoid that, wait for a command's OK before you send the next number.

**A refused `ADVANCE` or `ACK` isn't final either.** A delayed copy is carried out if its minute is in range by then. So a mistyped `ADVANCE` can age the yard by up to a day after it has been corrected, and a mistyped `ACK` can cover alarms that nobody has seen.

**`END` tells nobody that the air is fit.** It doesn't wait for the door, so only `door=open` says that it's safe to go in. `LOAD` stands for a container that has been aired and packed afresh, which is why it starts with fresh air.

| Field | Meaning | Range | Default |
|-|-|-|-|
| `kg` | The load's weight | 1 to 28000 | |
| `fruit` | Its temperature, in °C | -20 to 50 | |
| `freezing_limit` | The coldest that it may be | -4 to 0 | -1.5 |
| `warm_limit` | The warmest that it may be | 0 to 30 | 5 |
| `target` | The temperature to hold it at | between those limits | 0 |
| `target_o2` | The least oxygen wanted, in % | 3 to 20 | 5 |
| `target_co2` | The most carbon dioxide wanted, in % | 0.5 to 15 | 12 |
| `ambient` | The temperature outside | -20 to 50 | 20 |

All but `kg` may have two decimal places.

**Gas targets can hold a load at its warm limit, leaving no time for a move.** That raises no alarm while it has power, so read `safe_unplugged` before you send `UNPLUG`.

**Airing can freeze a small load with close limits.** In a freezing yard, the vent runs for a door that was asked to open even if that takes the fruit below its freezing limit.

**Gassing.** `GAS` needs both `o2`, from 3 to 20, and `co2`, from 0 to 15. They may have two decimal places, and come to 21 at most. The targets stay as they were, and the fruit and the unit go on from the new air. The reply has the new estimate, the next log entry has the readings at its end, and alarms see the new air at their next check.

Someone may be inside an open container, and one that's airing would vent the gas away. So **`GAS` is refused as `door_open` while the door is airing or open,** unless the mix is fit to breathe (at least 19.5% oxygen and at most 0.5% carbon dioxide). Send `CLOSE` first. A door that's airing opens at once on such a mix.

**The estimate.** `safe_unplugged` is how many minutes from now the load would stay safe with no power and no further commands. `hazard` is what would harm it next, or is harming it already: `too_warm`, `too_cold`, `low_o2` (under 2%) or `high_co2` (over 18%). With `hazard=none`, it lasts at least the week that the estimate looks ahead.

The estimate covers only the time without power. **A load with close limits may drift past one after `PLUG`,** even if that came in time, since the unit can barely hold it. A safe, locked load with the default limits won't, if it's plugged in within its estimate and left alone.

**The log.** An entry covers the 15 `minutes` up to its `end`, and has the readings at that time. Only an ended trip's last entry can be shorter. `min_supply` is the coldest supply air that was commanded, and `unplugged`, `vented`, `scrubbed` and `open` count minutes. **A door that's opened and shut within one minute logs no open time.** The first line of a `LOG` reply ends with the limits that the trip was loaded with, whether it's running or has ended:

    OK #6 container=C1 trip=1 entries=3 freezing_limit=-1.50 warm_limit=5.00

Both are `unknown` for a trip that was ended by an earlier version, which didn't keep them.

**Alarms.** At the end of every minute, each running trip is checked for these, by its unrounded readings.

| Alarm | It holds when |
|-|-|
| `too_warm` | The fruit is over 0.01 °C above its warm limit. |
| `too_cold` | It's over 0.01 °C below its freezing limit. |
| `low_o2` | Oxygen is under 2%. |
| `high_co2` | Carbon dioxide is over 18%. |
| `needs_power` | It's unplugged, and its `safe_unplugged` is under 120. |
| `door_open` | The door is open, and was at the 30 checks before. |
| `door_waiting` | The door is airing, and was at the 180 checks before. |

An alarm is *active* if it held at the latest check and its trip is still running. So `PLUG` and `CLOSE` tell at the next check, and `END` at once. A record has a line for each alarm that has ever held on that trip:

    OK #7 container=A trip=1 now=1440 checked=1440 acked=0
    alarm=too_warm active=no first=732 last=1055 minutes=324 worst=5.37
    alarm=needs_power active=no first=605 last=1000 minutes=396

`checked` counts the trip's checks, and `acked` is the highest `upto` so far. `first` and `last` are the times of the first and last checks at which the alarm held, and `minutes` counts all at which it did. The first four alarms also have their `worst` reading. An earlier version made no checks, so a trip that it ended has `checked=0`, and one that it began is checked from the upgrade on.

An alarm is *past* if it isn't active and its `last` is later than `acked`. `ALARMS` lists every trip that has an active or a past alarm, by id in ASCII order and then by trip number. `listed` counts them in the whole yard:

    OK #8 now=1001 listed=1
    container=A trip=1 active=too_warm past=needs_power

For an `ACK`'s `upto`, use the `now` of the reply that was read, so that it covers only what has been seen.

**Errors.** src/rejection.stet explains each reason, and none of those changes anything. There's also `down`, when the disk has failed and the request may or may not have been carried out, so send it again.

**Saved data that's cut short from outside after a crash may open without its last commands,** even confirmed ones. The server can't tell that from a write that the crash interrupted.

## How it's built

- **air**, **cherries** and **physics** say what a minute does to a load, and **controller** chooses what the unit does about it.
- **containers** adds the door and the plug, **trips** makes log entries, and **endurance** makes the estimate.
- **watches** checks a trip each minute, and **alarms** keeps the record of what it found.
- **yard** has the saved tables and the commands, and **yard_clock** moves the time. **alarm_rule**, **limits_rule**, **log_rule**, **order_rule** and **supply_rule** define what every change to the yard is proved to keep.
- **talk** handles each datagram, which **protocol** parses, **reports** reads the answer to, and **replies** words.

## What's proved

**The door**
- It's only ever open while the air has at least 19.5% oxygen and at most 0.5% carbon dioxide, and it's never still airing once the air is that good.
- Only a new `OPEN` for that container unlocks it. The request stands, and an open door stays open, until `CLOSE` or `END`.
- No command puts unfit air behind a door that's airing or open.
- While it's airing and has power, the vent runs, unless the load is cooled first. That this gets the door open in the end is only tested.
- Only a load that breathes much faster than the vent can clear is cooled first. 28 t does from 21 to 50 °C, and no load does at 20 °C or below. Which other loads do is only tested. Such a load gets only the air that a warm one needs (see below) in just two cases:
  - Its fruit is over 1 °C above its target.
  - A minute of airing would leave its fruit above its warm limit, and over 0.01 °C above its target.
- So it's never vented just for airing in a minute that leaves its fruit above its warm limit, unless it's then within 0.01 °C of its target. Any other load is aired even above its warm limit.

**The unit**

Here, *locked* means `door=locked`, so it leaves out a door that's airing.
- Supply air is never commanded below the load's freezing limit, or above its warm limit. Fruit never drops below its freezing limit unless the yard is colder than that limit. In such a yard it can, even with power.
- While a load has power, its oxygen never falls below 2% and its carbon dioxide never rises above 18%, whatever its targets. Reaching those targets is only tested. No `GAS` takes the air past those levels either.
- A locked load's gas targets *would freeze it* if the yard is colder than its freezing limit, and a minute of holding them would leave its fruit below that limit, and over 0.01 °C below its target.
- A locked load counts as *warm* in either of two cases:
  - Its fruit is over 1 °C above its target, and over 2.5 °C above its freezing limit.
  - A minute of holding its gas targets would leave its fruit above its warm limit, and over 0.01 °C above its target. If they would freeze it, that's judged by the minute without the venting that they ask for.
- A warm load that's locked and has power gets only the air that it needs. It's vented when oxygen is under 3% or carbon dioxide is over 16%, and scrubbed when carbon dioxide is over 15%.
- Any other locked load with power follows its gas targets. It's vented when oxygen is under its target or carbon dioxide is over its target by more than a point, and scrubbed when carbon dioxide is over its target at all. But if they would freeze it, it's vented only as a warm load is, and only the scrubber follows its target.
- A locked load is never vented or scrubbed just for a gas target in a minute that leaves its fruit above its warm limit, unless it's then within 0.01 °C of its target.
- In a yard that's colder than its freezing limit, a locked load is never vented just for a gas target in a minute that leaves its fruit below that limit, unless it's then within 0.01 °C of its target.
- A load that's above 10 °C and over 1 °C above its target gets colder in every minute that it's vented without needing air. That every load with power is cooled in the end is only tested.

**The log**
- A trip's saved log has exactly one entry for each interval that has passed, plugged in or not. Ending the trip logs the remaining minutes, and it never gains an entry after that. No entry is ever changed or removed.
- Each minute is counted as it was spent, and an entry has the readings at its end.
- An entry's `min_supply` is the coldest supply air that was commanded, and is never below the freezing limit of that trip's load.
- The limits that a trip's log shows are those that its `LOAD` gave, and nothing that happens later changes them. A trip that's running in an earlier version's data keeps its load's limits, and one whose limits are unknown never gains any.

**The estimate**
- A safe load that's unplugged and left alone stays safe for every minute of its estimate. Unless that's a full week, it meets the named hazard a minute later. A load that's unsafe already gets 0, and a hazard that it has.
- After `UNPLUG`, a container that's left alone does just what the estimate foresaw, minute for minute.
- A safe, locked load with the default limits that's plugged in within its estimate, and left alone, never gets more than 0.01 °C past either limit. So it has no `too_warm` or `too_cold` alarm afterwards, whatever its weight, its yard and its targets. With other limits, the proof covers only the time without power.

**Alarms**
- Each running trip is checked once a minute. An alarm becomes active just when the table above says, and the check then updates its `first`, `last`, `minutes` and `worst`. Otherwise it's inactive, and they stay as they were.
- An unplugged load has `needs_power`, and is listed, after every minute that leaves it harmed or within two hours of harm. That's just when its estimate is under 120.
- A trip is on the yard's saved list just while one of its alarms is active, or has a `last` that's later than `acked`. Reading that list out in pages, and sorting a line's alarms into `active` and `past`, are only tested.
- No change removes an alarm from a record, moves its `first`, or lowers its `last` or `minutes`. `END` makes a trip's alarms inactive, and no other numbered command changes a record.
- Neither time nor a numbered command changes `acked`, and it's never later than now, so no `ACK` covers a check that's still to come.
- An `ACK` is accepted just when the trip exists and its minute isn't later than now. It raises that trip's `acked` to that minute, and changes nothing else in any record, nor any container, log entry or `seq`. It's confirmed only after its change has returned from the store.

**Commands**
- Only time and numbered commands change a container. A command changes nothing unless it has the container's next number. One that succeeds uses that number up for good, and one that's refused changes nothing.
- A command with the next number is accepted, unless the container is loaded (for `LOAD`) or empty (for the rest), the target is outside the load's limits, the yard is full, or it's a `GAS` that would leave unfit air behind a door that's airing or open. A repeat of the last one succeeds too.
- A command does just what it names. It leaves the other containers and the time alone, and during a trip it never changes the fruit or the load's limits. Only `GAS` changes the air.
- A `GAS` leaves exactly its mix, and no copy with the same number is carried out again. It changes no target, log entry or alarm record, and changes the door only by opening one that's airing, if the mix is fit to breathe.
- A command is confirmed only after a change that carried it out has returned from the store.

The simulation of a container can't panic or overflow. That an alarm's counts don't overflow is checked each minute, at run time.

### Where the proofs stop
- They're about this simulation, and say nothing of a real container.
- They begin with a request that has been parsed, and end with the values that a reply is worded from.
- Running totals are proved to be updated correctly each minute, but their final values are only tested. Those are an entry's counts and `min_supply`, a record's counts and `worst`, and how long a door has been open or airing, which decides when the two door alarms begin.
- Those about the yard assume that the store works as documented. Those about the log's entries and about alarms also assume that this program, or an earlier version of it, wrote all of the saved data, starting from an empty yard.

### Checked at run time
The store also refuses any change that edits or removes an entry, adds one to a trip that isn't running, or edits or removes an ended trip's limits. A container that's read from disk is checked against its ranges and the rule that its door is open only on fit air.

### Only tested
- Whether the physics is plausible, and that the controller cools a load, reaches its targets and airs a container out.
- Parsing requests, which error a refusal gives, and paging, rounding and wording replies.
- That data which an earlier version saved still opens.
- The clock's speed, and that `ADVANCE` stops at the right minute.
- That confirmed commands, log entries, alarms and `ACK`s survive crashes, power failures and a full or slow disk, and that clients can act at the same time.
