# Notes

## Open questions
The spec is a short brief, so these were decided without the owner.

- **What is fit to breathe?** Taken as at least 19.5% oxygen and at most 0.5% carbon dioxide, the usual workplace limits.
- **What is the freezing limit?** It depends on the fruit's sugar, so each load states its own. The default is -1.5 °C.
- **How long is an interval?** Taken as 15 simulated minutes, counted from loading.
- **When is an unplugged load no longer safe?** Taken as when the fruit is above its warm limit (5 °C by default) or below its freezing limit, or has under 2% oxygen or over 18% carbon dioxide.
- **Should `END` wait for the door?** It doesn't, so a trip can end on unfit air, and a `LOAD` in the same minute starts with fresh air and opens at once. Yard software that skips airing out gets no warning. The alternative is to refuse `END` until the air is fit.
- **Should a refusal be final?** It isn't. If `OPEN seq=3` is refused as early, and `CLOSE seq=2` is then confirmed, a delayed copy of that `OPEN` opens the door. A `LOAD` that was refused as `full` can likewise go through later. Such a copy looks just like a retry, so ruling it out needs a change to the protocol.
- **Should an open door raise an alarm, or shut itself?** It does neither. It may open days after it was asked to, and the unit is then off until `CLOSE`. In a 20 °C yard, that takes 20 t from 0 °C past its warm limit in 7 hours.
- **Should the load's warm limit outrank its gas targets?** It doesn't: only being 1 °C over the target does. So with `target=0 warm_limit=0.5`, in a 35 °C yard, a request for fresh air holds 28 t at 1 °C, where the default gas targets leave it at 0.25 °C.
- **Should a load that can't reach its target keep its gas targets?** It doesn't, if it stays 1 °C over. With `target=-1.5` in a 30 °C yard, 20 t sits at -0.5 °C with about 3% oxygen and 15% carbon dioxide for the whole trip, whatever was asked for.
- **May supply air go above the warm limit, to keep a load from freezing?** It may not. So with limits as close as -0.4 and 0 °C, a small load freezes in a yard at -20 °C, though it has power.
- **May a load be cooled below its target, to open its door?** It may not. So a full load that's held at about 20 °C or more airs forever, until its target is lowered.
- **Should the log keep a trip's freezing limit?** It doesn't. The status shows it only until the trip ends, so an auditor who checks `min_supply` later needs the limit from the yard software's own records.
- **Does the yard software run on another machine?** Assumed not. The server listens on loopback and has no sign-in. On an open network it would need one, and a defense against forged sender addresses.

## Rules that must always hold
1. The door stays locked until the air inside is fit to breathe, and the air stays fit for as long as the door is open.
2. Supply air is never commanded below the fruit's freezing limit, however warm the load is.
3. The trip log has exactly one entry per interval, including those spent unplugged, and an entry never changes. A trip that has ended gains no more.
4. A load that is unplugged for no longer than its estimate comes to no harm.
5. A command that the network repeats or delays is never carried out twice, and never undoes one with a higher number.
6. A command that was answered with OK survives a crash.

## Other rules that a user would notice
- The yard's time stands still while the server is down or can't save, and runs slower if the machine can't keep up. No minute is skipped.
- The simulation moves in whole minutes, so a container that's unplugged and plugged in again within one logs no unplugged time.
- A load counts as warm when it's over 1 °C above its target. Carbon dioxide may then rise to 15% and oxygen may fall to 3%, whatever their targets and however cold the yard is.
- The vent helps the scrubber once carbon dioxide is more than one point too high. So a target that's too low for the scrubber alone is held only to within a point.
- In a hot yard, or with a target near the freezing limit, the fruit may settle above its target, since supply air can't go below the freezing limit.
- The unit heats as well as cools, and supply air is never above the load's warm limit.
- The unit is off while the door is open.
- Airing out needs power, apart from what leaks in. A warm load that breathes much faster than the vent can clear (28 t does above about 21 °C) is cooled first, and shows `door=airing vent=off` meanwhile. A request to open waits for as long as that takes, until it's withdrawn.
- A container can be unplugged whatever its door is doing.
- Fruit may be loaded outside its limits. Ice, humidity and lasting damage aren't modeled, so a load that's brought back within its limits counts as safe again.
- Replies round to two places, but decisions use six, so a door can still be airing at `co2=0.50`.
- At most 2,000 containers are on a trip at once. Logs are kept forever.
