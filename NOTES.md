# Notes

## Open questions
The spec is a short brief. These are the choices that the owner is likeliest to want changed.
- **What is the unloaded baseline?** Here it's the first round of each run, and nothing is saved between runs.
- **Which strain is "temperature-corrected"?** Here it's the strain due to load, so the concrete's free expansion is taken out along with the wire's.
- **How uneven may periods be?** Here every cycle has to fall within 5% of a period of where a steady note would put it.
- **Which signals have to be read?** Here it's those in README.md's table, which was found by trying the reader. Others are read if they can be, and may be rejected.
- **Should a note that fades within about 100 ms give a strain?** Here it may, though it reads up to 2 Hz or so low. An unloaded gauge can then show a change of 9 microstrain at a gauge factor of 3.3, with the status "ok". Refusing a quality below 90% would halve the worst error, but would refuse many sound readings that have hum.
- **Should a note that turns uneven during its overtone check be rejected?** Here it is, since a woken fundamental sounds the same. With the default signal and hum, most gauges whose notes fade in 120 ms are dead in the first round, and so never get a baseline.
- **Do real wires ring on a fourth or fifth overtone?** Here those are neither simulated nor guarded against. With only those two in the simulation, a wire that dropped to a quarter or a fifth of its pitch was misread in 4 trials of 1,000 at a tenth of the fundamental's strength, and in 355 at half. Guarding against them would lengthen every sweep.

## Rules that must always hold
1. No reading contains a crossing that was captured while the coil was driven, or that came from the previous gauge.
2. No gauge is called dead until it has had a full sweep in that round.
3. Periods are counted and timed exactly, however often the timer wraps around.
4. A note whose periods are inconsistent gives no strain value.
5. Mains hum and overtones are never reported as a gauge's pitch.
6. A change is measured only from the same gauge's unloaded reading, and temperature alone doesn't show up as a change.
7. A wire whose signal is as good as README.md's table asks is never called dead.

## Other rules
- A narrow sweep covers 3% to each side of the last good pitch, and accepts only a pitch in that band.
- Every sweep also passes through a half and a third of its band, to wake the fundamental of a slack wire.
- A pitch that a full sweep finds is checked by plucking below it, harder than the sweeps did, and listening again. If a different note is heard then, the sweep has failed with "ringing on an overtone".
- If the full sweep after a failed narrow one fails or gives a quality below 80%, it's repeated, since two plucks can cancel. While the periods stay inconsistent, there are up to five full sweeps, which take about 4 s.
- The reader times up to five gates of 100 ms after a pluck, while an overtone or uneven periods may still clear up.
- "Dead" means that there was no trustworthy pitch in this round, and the reason follows it. The gauge is tried again in the next round, starting around its last good pitch.
- A gauge that gave no strain in the first round shows "no baseline", and has no change for the rest of the run.
- A gauge whose thermistor is broken shows its pitch, and no strain.
- Rounds are taken to be far enough apart that every wire starts at rest.
