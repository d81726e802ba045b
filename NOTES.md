# Notes

## Rules that must always hold
1. The door stays locked until the air inside is fit to breathe, and the air stays fit for as long as the door is open. No `GAS` puts unfit air behind a door that's airing or open.
2. Supply air is never commanded below the fruit's freezing limit, however warm the load is.
3. The trip log has exactly one entry per interval, including those spent unplugged, and an entry never changes. A trip that has ended gains no more.
4. A safe load that is unplugged for no longer than its estimate comes to no harm while it's unplugged. If it's locked and has the default limits, and is plugged in within its estimate and left alone, it gets no `too_warm` or `too_cold` alarm afterwards.
5. A command that the network repeats or delays is never carried out twice, and never undoes one with a higher number.
6. A command that was answered with OK survives a crash.
7. The limits that a trip's log shows are those that it was loaded with, for good.
8. A load's temperature limits come before air that it doesn't need. Unless a minute leaves its fruit within 0.01 °C of its target:
   - A locked load is never vented or scrubbed just for a gas target in a minute that leaves its fruit above its warm limit.
   - In a yard below its freezing limit, a locked load is never vented just for a gas target in a minute that leaves its fruit below that limit.
   - A load that breathes much faster than the vent can clear is never vented just for airing in a minute that leaves its fruit above its warm limit.
9. A load with power never suffocates.
10. No alarm is lost. Its trip stays listed until the alarm is no longer active and an `ACK` has covered its last minute, whatever commands, delayed copies or crashes come between.
11. A load that's left unplugged has `needs_power` for the two hours before it's harmed, or from its next check if it hasn't that long.

## Other rules that a user would notice
- The yard's time stands still while the server is down or can't save, and runs slower if the machine can't keep up. No minute is skipped.
- A carbon dioxide target that's too low for the scrubber alone is held only to within a point.
- In a hot yard, or with a target near the freezing limit, the fruit may settle above its target.
- Without power, an airing container gets only the air that leaks in, which may still be enough to open its door.
- A load is never cooled below its target to open its door. So a full load that's held at about 20 °C or more airs until its target is lowered.
- A container can be unplugged whatever its door is doing.
- Fruit may be loaded outside its limits. Ice, humidity and lasting damage aren't modeled, so a load that's brought back within its limits counts as safe again.
- Replies round to two places, but decisions use six, so a door can still be airing at `co2=0.50`.
- Alarms see a container only at its checks. So a door that's shut and opened again within one minute counts as having stayed open.
- A door that was open or airing in an earlier version's data is counted from its trip's first check.
- Logs and alarm records are kept forever.
- With 2,000 containers, even if all are unplugged, a simulated day takes at most twice as long as it did before there were alarms.
