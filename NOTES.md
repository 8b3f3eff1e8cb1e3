# Notes

## Open questions
None.

## Rules that must always hold
1. No reading contains a crossing that was captured while the coil was driven, or that came from the previous gauge.
2. No gauge is called dead until it has had a full sweep in that round.
3. Periods are counted and timed exactly, however often the timer wraps around.
4. A note whose periods are inconsistent, or that's refused for fading, never gives a strain, a baseline or the center of a narrow sweep.
5. Mains hum and the second and third overtones are never reported as a gauge's pitch, whichever sweep heard them. Where noise leaves the crossings unable to settle it, README.md's rule for overtones decides, within its measured limit. The guard covers no higher overtone.
6. A change is measured only from the same gauge's baseline. That's its strain in round 1 or, with `--late-baseline`, the first that it gives in a round that puts no load on it. A baseline is never taken under load, however little strain remains, and nothing replaces it during the run.
7. A wire whose signal is as good as README.md's table asks is never called dead, and is read to within 1 Hz. Its rounds stay quick.
8. Temperature alone doesn't show up as a change. The concrete's free expansion is taken out along with the wire's, which leaves the strain due to load.
9. No check passes unless every reading that it rests on gave a change, and none compares a baseline with itself.
10. Checking never alters a reading, a baseline or a change. So `calculated` and `recovery` have no say in when a baseline is taken.
11. `--late-baseline` alters no pitch, temperature or strain, and no row of a gauge that gave a strain in round 1.

## Other rules
- Nothing is saved between runs, so each run takes its own baselines.
- Rounds are taken to be far enough apart that every wire starts at rest.
- Every sweep also passes through a half and a third of its band, to wake the fundamental of a slack wire.
- The reader times up to five gates of 100 ms after a pluck, while an overtone or uneven periods may still clear up.
- An overtone check plucks harder than the sweeps did. A full sweep whose note is refused for fading has failed, and gets no such check.
- If the full sweep after a failed narrow one fails or gives a quality below 80%, it's repeated, since two plucks can cancel. While the periods stay inconsistent, there are up to five full sweeps, which take about 4 s. A sweep that seems to hear an overtone doesn't end that.
- When several full sweeps fail, the gauge shows the reason that says most. Silence, hum and a note that dies away say least, and the first of them stands. A note that's refused for fading says more. Any other reason says more still, and the latest stands, except that "ringing on an overtone" never replaces "inconsistent periods".
- A note above the band that was swept is called an overtone only at the limit of 1%, and is otherwise "pitch above range".
- A calculated change has to be in range before it's rounded, so 1,000,000.04 is refused. It's rounded as written if it has up to 15 significant digits, and otherwise from the nearest 64-bit float.
- A calculated change of 0 counts as one, so it's refused in round 1 and in a recovery round. An empty `calculated` is allowed in any round, and gives nothing to check.
- The bounds that the limits give aren't rounded, so a change of 54.3 is above a bound of 54.25.
- A load in a recovery round counts as an earlier load, when a late baseline comes in a later cycle. One that's taken in a recovery round is unchecked there, and the next cycle is judged as usual, whatever loads came before.
- A gauge that gave no change in one recovery round can still be judged in the next. If it gave none in the last of them, it's unchecked for the cycle that follows.
