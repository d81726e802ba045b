# Breathing Fruit Containers

This program simulates a yard of refrigerated containers of cherries. It's a UDP server that an exporter's yard software can poll and command, to set targets, unplug a container for a move or ask to open its door.

The fruit uses oxygen and gives off carbon dioxide and heat, faster when it's warm, so each container has to trade fresh air against cooling. The numbers are plausible for a 40-foot container, but aren't calibrated against a real one. Read the [warnings](#warnings) before you write a client.

## Running it

Build the server, and start it with its yard in the folder `data`, which it creates. It prints `ready` once it's listening.

    stet build
    tmp/main --port 7400 --data data --speed 0

`--speed` is simulated minutes per real minute, up to 3600, and is 1 by default. With 0, only `ADVANCE` moves the time. The server listens on 127.0.0.1, and has no sign-in. In another terminal, with bash, load a container and unplug it for 25 minutes:

    exec 3<> /dev/udp/127.0.0.1/7400
    ask() { echo "$1" >&3; timeout 10 dd bs=1400 count=1 status=none <&3; }
    ask '#1 LOAD C1 seq=1 kg=20000 fruit=4 ambient=28'
    ask '#2 ADVANCE 20'
    ask '#3 UNPLUG C1 seq=2'
    ask '#4 ADVANCE 45'
    ask '#5 STATUS C1'

On a new yard, the last reply says that the load can stay unplugged for 781 more minutes before it gets too warm:

    OK #5 container=C1 trip=1 entries=3 seq=2 now=45
    kg=20000 freezing_limit=-1.50 warm_limit=5.00
    target=0.00 target_o2=5.00 target_co2=12.00
    fruit=3.92 o2=20.71 co2=0.23 ambient=28.00
    door=locked power=off supply=off vent=off scrubber=off
    safe_unplugged=781 hazard=too_warm
    entry=1 end=15 minutes=15 fruit=3.92 o2=20.84 co2=0.10 min_supply=-1.50 unplugged=0 vented=0 scrubbed=0 open=0
    entry=2 end=30 minutes=15 fruit=3.90 o2=20.78 co2=0.16 min_supply=-1.50 unplugged=10 vented=0 scrubbed=0 open=0
    entry=3 end=45 minutes=15 fruit=3.92 o2=20.71 co2=0.23 min_supply=off unplugged=15 vented=0 scrubbed=0 open=0

Ctrl-C or SIGTERM stops the server, and it goes on from the same minute when it's started again. It has these exit codes.

| Code | What it means |
|-|-|
| 0 | It was told to stop. |
| 1 | It failed for a reason that isn't listed here, such as a port that's in use. |
| 2 | An option is wrong, or this version can't use the saved data. |
| 3 | Another server is using the data folder. |
| 4 | The saved data is damaged. |
| 101, 102, 143 | It panicked, ran out of memory, or was stopped partway through a write, in that order. |

## What a container does

A container's *unit* runs whenever it has power and its door isn't open. It heats or cools the fruit toward its target with *supply air*, which always stays between the load's freezing limit and its warm limit.

The door opens only on air that's *fit to breathe*, with at least 19.5% oxygen and at most 0.5% carbon dioxide. Until then, a container that was asked to open is *airing*, for however long that takes. The request stands, and an open door stays open, until `CLOSE` or `END`.

The unit can also vent, which brings in fresh air, and scrub, which removes carbon dioxide. Both cost cooling. Each minute, it follows the first of these rows that fits.

| The load | It's vented | It's scrubbed |
|-|-|-|
| It's cooled first. | Just when it needs air, with oxygen under 3% or carbon dioxide over 16% | When carbon dioxide is over 15% |
| It's airing. | Always | Never |
| Its gas targets would freeze it. | Just when it needs air | When carbon dioxide is over its target |
| It's any other load. | When oxygen is under its target, or carbon dioxide is more than a point over its own | When carbon dioxide is over its target |

A load is *cooled first* for either of two reasons:
- It's *warm*, which means that its fruit is over 1 °C above its target and over 2.5 °C above its freezing limit.
- A minute of the row that would otherwise fit would leave its fruit above its warm limit, and over 0.01 °C above its target.

A load that's airing is cooled first only if it also breathes much faster than the vent can clear, as 28 t does from 21 to 50 °C, and no load does at 20 °C or below. Its status may then show `door=airing` with `vent=off`.

A load's gas targets *would freeze it* if the yard is colder than its freezing limit, and a minute of the last row would leave its fruit below that limit, and over 0.01 °C below its target.

## Warnings

**The door**
- **An OK for `OPEN` doesn't mean that the door is open.** Poll until `door=airing` becomes `door=open`.
- **`END` tells nobody that the air is fit.** It doesn't wait for the door, so only `door=open` says that it's safe to go in.

**The fruit**
- **Airing can freeze a small load with close limits.** In a freezing yard, the vent runs for a door that was asked to open even if that takes the fruit below its freezing limit. Such a yard can freeze a locked load too, even with power.
- **Gas targets can hold a load at its warm limit, leaving no time for a move.** That raises no alarm while it has power, so read `safe_unplugged` before you send `UNPLUG`.
- **A load with close limits may drift past one after `PLUG`,** even if that came in time. The estimate covers only the time without power, and the unit can barely hold such a load.

**Delayed requests**
- **A refused command isn't final.** It doesn't use up its number, so a delayed copy is carried out if it's acceptable by then. A `GAS` that was sent too early, and then again with the right number, can gas a load twice. Wait for a command's OK before you send the next number.
- **A refused `ADVANCE` or `ACK` isn't final either.** A delayed copy is carried out if its minute is in range by then. So a mistyped `ADVANCE` can age the yard by up to a day after it has been corrected, and a mistyped `ACK` can cover alarms that nobody has seen.

**The records**
- **A door that's opened and shut within one minute logs no open time.** In the same way, a container that's plugged in again within the minute logs no unplugged time.
- **Saved data that's cut short from outside after a crash may open without its last commands,** even confirmed ones. The server can't tell that from a write that the crash interrupted.

## The protocol

A request is one datagram of text, of up to 1,400 bytes, which begins with `#` and a tag of your choice. The reply is one datagram, `OK #tag …` or `ERR #tag reason`. Anything without a tag is ignored. Tags and container ids have 1 to 32 letters, digits and hyphens. Times are simulated minutes.

| Request | What it does |
|-|-|
| `TIME` | Gives the yard's time. |
| `ADVANCE minute` | Runs the whole yard up to that time, which is at most a day ahead. |
| `STATUS id` | Gives the container's status, its estimate and its last 4 log entries. |
| `LOG id trip=N after=N` | Gives a trip's limits, and up to 8 entries of its log. Start with `after=0`. |
| `LOAD id seq=N kg=N fruit=T …` | Starts a trip, plugged in, locked and full of fresh air, as if the container had been aired and packed afresh. It takes any field below. |
| `SET id seq=N …` | Changes `target`, `target_o2`, `target_co2` or `ambient`. |
| `UNPLUG id seq=N`, `PLUG id seq=N` | Cuts or restores power. |
| `OPEN id seq=N` | Asks to open the door. |
| `CLOSE id seq=N` | Locks the door, or withdraws the request to open it. |
| `GAS id seq=N o2=P co2=P` | Replaces the air with that mix, at once, with or without power. |
| `END id seq=N` | Ends the trip. Its log is kept, and the status says `ended=yes`. |
| `ALARMS`, `ALARMS after=id trip=N` | Lists up to 8 trips that need attention, from the start or after that one. |
| `RECORD id trip=N` | Gives a trip's alarms, whether it's running or has ended. |
| `ACK id trip=N upto=M` | Says that someone has seen that trip's alarms up to minute M, which can't be later than now. It's answered with the record once it's on disk, and is safe to repeat. |

A request with a `seq` is a *command*. `seq` numbers each container's commands from 1, across all of its trips, and the status shows the last one used. A command is answered with the status once it's on disk. If no reply comes, send the same request again, which is always safe: a repeat of the last command is confirmed, and does nothing.

| Field | Meaning | Range | Default |
|-|-|-|-|
| `kg` | The load's weight | 1 to 28000 | |
| `fruit` | Its temperature, in °C | -20 to 50 | |
| `freezing_limit` | The coldest that it may be | -4 to 0 | -1.5 |
| `warm_limit` | The warmest that it may be | 0 to 30 | 5 |
| `target` | The temperature to hold it at | between those limits | 0 |
| `target_o2` | The least oxygen wanted, in % | 3 to 20 | 5 |
| `target_co2` | The most carbon dioxide wanted, in % | 0.5 to 15 | 12 |
| `ambient` | The temperature outside | -20 to 50 | 20 |

All but `kg` may have two decimal places.

### Gassing
`GAS` needs both `o2`, from 3 to 20, and `co2`, from 0 to 15. They may have two decimal places, and come to 21 at most. The targets stay as they were, and the fruit and the unit go on from the new air. The reply has the new estimate, and the log and the alarms see the new air at their next reading.

Someone may be inside an open container, and one that's airing would vent the gas away. So send `CLOSE` first, or `GAS` is refused unless its mix is fit to breathe. A door that's airing opens at once on such a mix.

### The estimate
`safe_unplugged` is how many minutes from now the load would stay safe with no power and no further commands. `hazard` is what would harm it next, or is harming it already: `too_warm` or `too_cold` (past one of its limits), `low_o2` (under 2%) or `high_co2` (over 18%). With `hazard=none`, it lasts at least the week that the estimate looks ahead.

### The log
A trip has an entry for every 15 `minutes` since it was loaded, with the readings at the entry's `end`. Only an ended trip's last entry can be shorter. `min_supply` is the coldest supply air that was commanded, and `unplugged`, `vented`, `scrubbed` and `open` count minutes. The first line of a `LOG` reply ends with the limits that the trip was loaded with, whether it's running or has ended:

    OK #6 container=C1 trip=1 entries=3 freezing_limit=-1.50 warm_limit=5.00

Both are `unknown` for a trip that was ended by an earlier version, which didn't keep them.

### Alarms
At the end of every minute, each running trip is checked for these, by its unrounded readings.

| Alarm | It holds when |
|-|-|
| `too_warm` | The fruit is over 0.01 °C above its warm limit. |
| `too_cold` | It's over 0.01 °C below its freezing limit. |
| `low_o2` | Oxygen is under 2%. |
| `high_co2` | Carbon dioxide is over 18%. |
| `needs_power` | It's unplugged, and its `safe_unplugged` is under 120. |
| `door_open` | The door is open, and was at the 30 checks before. |
| `door_waiting` | The door is airing, and was at the 180 checks before. |

An alarm is *active* if it held at the latest check and its trip is still running. So `PLUG` and `CLOSE` tell at the next check, and `END` at once. A record has a line for each alarm that has ever held on that trip:

    OK #7 container=A trip=1 now=1440 checked=1440 acked=0
    alarm=too_warm active=no first=732 last=1055 minutes=324 worst=5.37
    alarm=needs_power active=no first=605 last=1000 minutes=396

`checked` counts the trip's checks, and `acked` is the highest `upto` so far. `first` and `last` are the times of the first and last checks at which the alarm held, and `minutes` counts all at which it did. The first four alarms also have their `worst` reading. An earlier version made no checks, so a trip that it ended has `checked=0`, and one that it began is checked from the upgrade on.

An alarm is *past* if it isn't active and its `last` is later than `acked`. `ALARMS` lists every trip that has an active or a past alarm, by id in ASCII order and then by trip number. `listed` counts them in the whole yard:

    OK #8 now=1001 listed=1
    container=A trip=1 active=too_warm past=needs_power

For an `ACK`'s `upto`, use the `now` of the reply that was read, so that it covers only what has been seen.

### Errors
A refused request changes nothing, except as `down` says.

| Reason | What it means |
|-|-|
| `unknown` | There's no such request. Verbs are in capitals. |
| `syntax` | A word or a field is missing, repeated, unexpected or malformed. |
| `range` | A number is out of range, or the minute of an `ADVANCE` or an `ACK` is too far ahead. |
| `missing` | There's no such container or trip to read or acknowledge. |
| `down` | The disk has failed. The request may or may not have been carried out, so send it again. |
| `out_of_order` | The command is neither the container's next, nor a repeat of its last. |
| `unsafe_target` | The target temperature is outside the load's limits. |
| `loaded` | A `LOAD` names a container that's already on a trip. |
| `full` | A `LOAD` finds 2,000 containers on a trip already. |
| `empty` | Any other command names a container that isn't on a trip. |
| `door_open` | A `GAS` would put unfit air behind a door that's airing or open. |

## What's proved

`stet prove --thorough` proves these for every load and every order of commands.

- **The door** is open only on air that's fit to breathe, and never still airing once the air is fit. Only a new `OPEN` unlocks it, and only `CLOSE` or `END` locks it again. No command puts unfit air behind a door that's airing or open.
- **The unit** runs, vents and scrubs just as [described above](#what-a-container-does), and so keeps rule 8 of NOTES.md. Its supply air stays within the load's limits. Fruit drops below its freezing limit only in a yard that's colder than that. A warm load above 10 °C gets colder in every minute that it's vented without needing air.
- **The air** never falls below 2% oxygen or rises above 18% carbon dioxide while a load has power, and no `GAS` takes it there.
- **The log** has exactly one entry for each interval, plugged in or not, up to the trip's last minute. No entry shows supply air below its load's freezing limit. Each minute is counted as it was spent, and an entry has the readings at its end. The limits that a log shows never change, and are those that its `LOAD` gave.
- **The estimate** is exact. A safe load that's unplugged and left alone stays safe for that long. Unless that's a full week, it meets the named hazard a minute later. An unsafe one gets 0. A safe, locked load with the default limits that's plugged in within its estimate, and left alone, never gets more than 0.01 °C past either limit.
- **Alarms** are checked once a minute, and are active just when their table says. A trip is on the saved list just while it has an active or a past alarm, and no change removes an alarm from a record. Only `ACK` raises `acked`, and never past the present. Neither a check nor an `ACK` changes a container, its log or its `seq`.
- **A command** changes nothing unless it has its container's next number, which it then uses up. With that number, it's refused only for the last five reasons in the table of errors, and then changes nothing. It does just what it names, to its own container, so `GAS` leaves the fruit, the log and the alarms alone. A command or an `ACK` is confirmed only after the store has accepted it.

The simulation of a container can't panic or overflow.

The proofs are about this simulation, and say nothing of a real container. They begin with a request that has been parsed, and end with the values that a reply is worded from. Those about the yard assume that the store works as documented. Those about the log and alarms also assume that only this program, in any version, wrote the saved data.

Three things are checked at run time. The store refuses to change or remove a log entry or an ended trip's limits, or to add an entry for a trip that isn't running. A container that's read from disk is checked against its ranges and the rule about its door. An alarm's counts are checked for overflow.

## What's only tested

`stet test --thorough --scripts` tests these, which aren't proved.

- The physics is plausible, and the unit does in the end cool a load, reach its gas targets and air it out.
- The right loads count as breathing too fast for the vent, which is proved only for 28 t from 21 to 50 °C, and for fruit at 20 °C or below.
- Running totals end up right, though each minute's step is proved. Those are an entry's counts and `min_supply`, a record's counts and `worst`, and the time that a door has been open or airing.
- Requests are parsed correctly, each refusal has the right error, and replies are paged, rounded and worded correctly. That includes sorting alarms into `active` and `past`.
- The clock keeps its speed, and `ADVANCE` stops at the right minute.
- Whatever was confirmed survives crashes, power failures and a full or slow disk, and clients can act at the same time.
- Data that an earlier version saved still opens.

## How it's built

The modules are in src/.

- **air**, **cherries** and **physics** say what a minute does to a load, and **controller** chooses what the unit does about it.
- **containers** adds the door and the plug, **trips** makes log entries, and **endurance** makes the estimate.
- **watches** checks a trip each minute, and **alarms** keeps the record of what it found.
- **yard** has the saved tables. In src/yard/, **commands**, **acks** and **time** change them, **store_rules** lists what every change has to keep, and the files that end in `_rule` say what that means. **yard_clock** decides when time passes.
- **talk** handles each datagram. It has **protocol** parse the request, **reports** read the answer and **replies** word it.

The tests in src/scenes/ run the whole server on a simulated network and disk, and the scripts in test/ run the built program.
