# Reviews

## 2027-01-08, after GAS (2f202f6)
One small bug, which doesn't involve `GAS`. Each case starts on an empty yard, with `--speed 0`.

### Bug: a load that's plugged in again within its estimate can still be harmed by the unplugging

    LOAD A seq=1 kg=28000 fruit=-0.5 target=-0.5 freezing_limit=-1 warm_limit=0 ambient=25
    LOAD B seq=1 kg=28000 fruit=-0.5 target=-0.5 freezing_limit=-1 warm_limit=0 ambient=25
    UNPLUG A seq=2        (answered with safe_unplugged=500)
    ADVANCE 450
    PLUG A seq=3
    ADVANCE 1440, ADVANCE 2880, ADVANCE 4320
    RECORD A trip=1

- **The right answer:** no `too_warm`, or else a shorter estimate. Rule 4 of NOTES.md says that a load that's unplugged for no longer than its estimate comes to no harm. A had 50 minutes to spare, and B, which was never unplugged, has no alarm.
- **What it did:** `alarm=too_warm active=no first=1226 last=3098 minutes=1873 worst=0.02`, so 31 hours over the limit, with power. If it's plugged in at minute 500, that's 2,619 minutes, with `worst=0.04`.
- **How far it goes:** in about 3,800 such pairs, it happened only where the two limits were within 1.5 °C of each other, and never with the default ones. The fruit went at most 0.06 °C over, and the alarm was raised. No load was harmed while it was still unplugged. If rule 4 means only that, it should say so.

### Gaps for the owner to decide
1. **A gas target can freeze a load.** Rule 8 puts the warm limit before the gas targets, but nothing does so for the freezing limit. After `LOAD A seq=1 kg=1000 fruit=0 warm_limit=0 freezing_limit=-1 ambient=-20 target_o2=20` and `GAS A seq=2 o2=5 co2=12`, it's `too_cold` for 53 minutes, down to -1.29 °C. With the default `target_o2` it has no alarm.
2. **A `GAS` that was refused as early can gas a load a second time.** `GAS A seq=3 o2=5 co2=12` is `out_of_order`, so the client sends it as `seq=2`, which is OK. A delayed copy of the first is then carried out too, ten hours later in my run. You've settled that a refusal isn't final, but that was before rule 13.
3. **`GAS` on a door that's airing is OK, but wasted.** With 20 t, `o2=5 co2=12` was `o2=17.78 co2=2.40` half an hour later. The door opened after an hour, and the fruit was too warm seven hours after that. It could be refused, as it is at an open door.
4. **A journal that's cut short after a crash opens as if it were whole.** After 201 confirmed commands and a kill, I cut `state.1` to half of its data. The server started at `seq=95`, with 31 of 67 log entries, and logged only that it had removed 72 torn bytes. After a clean stop, such a cut is refused with exit code 4. This is the store's way, and takes damage from outside.

### Tried, and found right
- **Requests:** empty, oversized and non-ASCII datagrams, odd ways to write a number, whole numbers up to 2^64, and the edges of fit air at an open door.
- **Random use:** about 1,800 commands, 420 of them `GAS`, with repeats, `ACK`s and kills. I compared the logs, the door and power alarms, the estimate's countdown and the `ALARMS` pages with a diary that was kept each minute.
- **The unit:** 2,000 gassed loads from -20 to 50 °C, for 14 days. Every door that was asked to open did, and every other load ended within its limits and never suffocated.
- **Callers at once:** eight different `GAS` commands racing for one number, 200 times, 200 overlapping `ADVANCE`s, and a stop partway through one.
- **The disk:** writes that fail and recover, a data folder that's removed while in use, and a second server on it, also through a link. After a clean stop, I cut, removed or changed each file in turn. The server either refused to start or gave the same replies to six polls.
- **Size:** 2,000 containers for 60 days took about 2.6 s a day throughout, with 170 MB of memory and 630 MB of disk. It restarted in 0.2 s, and kept up with `--speed 3600`.

## 2027-01-08, a second look (8c0325b)
No new bug. The code is the same as for the review above, whose bug and gaps weren't tried again. Each case starts on an empty yard, with `--speed 0`.

### Gaps for the owner to decide
1. **A copy of a refused `ACK` can clear alarms that nobody has seen.** After `LOAD A seq=1 kg=20000 fruit=4 ambient=28` and `UNPLUG A seq=2`, a mistaken `ACK A trip=1 upto=1100` at minute 500 is `ERR range`. No alarm has held yet. A is plugged in at 1000, and at 1440 it's listed with `past=too_warm,needs_power`. A delayed copy of that `ACK` is then OK, and `ALARMS` has `listed=0`, though the record keeps both alarms. NOTES.md allows this, and it takes a long delay or a fast clock, but rule 10 is meant to hold through delayed copies.
2. **A copy of a refused `ADVANCE` can age the whole yard.** With the same load, unplugged, `ADVANCE 1500` is `ERR range`, and the client corrects it to `ADVANCE 150`. A delayed copy of the first is then OK, and leaves the load `too_warm` for 769 minutes. That takes only a moment's delay, and time can't go back. NOTES.md's list of refusals that aren't final leaves this one out.
3. **`OPEN` can keep a powered load too warm, behind a door that never opens.** After `LOAD A seq=1 kg=28000 fruit=29.5 target=29.5 warm_limit=30 ambient=40`, and `OPEN A seq=2` at minute 1440, it's `too_warm` from 3149 on. At 10080 it's still airing, at 30.50 °C. A twin that wasn't asked to open has no alarm. NOTES.md says that such a load keeps airing, but not that this can harm it. I saw it only in full loads held at 27 °C or more, in yards of 40 °C or more, and `door_waiting` came first.
4. **Gas targets can use up all of a load's time for a move.** `LOAD A seq=1 kg=28000 fruit=0 warm_limit=0.5 ambient=35 target_o2=20 target_co2=0.5` is held right at its warm limit, as rule 8 allows. At minute 4320 it has `safe_unplugged=0`, and isn't listed. Half an hour unplugged then makes it `too_warm` for 69 minutes. With the default gas targets it has `safe_unplugged=441`, and no alarm. The estimate is true, but nothing else warns before the plug is pulled.
5. **A door that's opened and shut within one minute leaves no trace in the log.** After `LOAD A seq=1 kg=20000 fruit=0`, `OPEN A seq=2` shows `door=open`. `CLOSE A seq=3` follows in the same minute, and the entry has `open=0`. At the default speed, that can hide an opening of up to a real minute from an auditor. NOTES.md says this only of the plug.

### Tried, and found right
- **Upgrades:** I built the four earlier releases, and gave each 1,200 random commands. Their data was opened by today's program, both directly and through each release in turn, after a kill and after a clean stop. Readings, estimates, logs and repeats of last commands were unchanged. An earlier release refuses today's data, and leaves it intact.
- **Restarts while busy:** a full yard was killed or stopped 165 times in 34 days, and was also killed while starting. Every status and record, the alarm list and 50 whole logs matched a yard that was never stopped.
- **Long histories:** four trips of 750 days each had all 72,000 entries. With 104,000 ended trips, and up to 300 for one container, `ALARMS` paged through all of them in order. It took under a millisecond, both before and after they were acknowledged.
- **Speed:** a full yard's day took 1.35 to 1.5 times as long as before alarms, for seven kinds of load, within the limit of twice. The clock kept its speed from 60 to 3600, and ran a tenth slow at 3600 under constant polling. A command waited under 0.1 s during a day's `ADVANCE`, and under 3 s behind 3,000 copies of one.
- **Gas targets:** in 660 pairs of loads over 14 days, from -20 to 50 °C, asking for fresher air never raised an alarm that the default targets didn't.
- **The process:** a port that's in use, bad options, signals, a pause, 20,000 empty or oversized datagrams, and 2,000 clients that left before their replies.
