# Notes

## Open questions
The spec is a short brief, so these were decided without the owner.

- **What is fit to breathe?** Taken as at least 19.5% oxygen and at most 0.5% carbon dioxide, the usual workplace limits.
- **What is the freezing limit?** It depends on the fruit's sugar, so each load states its own. The default is -1.5 °C.
- **How long is an interval?** Taken as 15 simulated minutes, counted from loading.
- **When is an unplugged load no longer safe?** Taken as when the fruit is above its warm limit (5 °C by default) or below its freezing limit, or has under 2% oxygen or over 18% carbon dioxide.
- **Does the yard software run on another machine?** Assumed not. The server listens on loopback and has no sign-in. On an open network it would need one, and a defense against forged sender addresses.

## Rules that must always hold
1. The door stays locked until the air inside is fit to breathe, and the air stays fit for as long as the door is open.
2. Supply air is never commanded below the fruit's freezing limit, however warm the load is.
3. The trip log has exactly one entry per interval, including those spent unplugged, and an entry never changes.
4. A load that is unplugged for no longer than its estimate comes to no harm.
5. A command that the network repeats or delays is never carried out twice, and never undoes a later one.
6. A command that was answered with OK survives a crash.
