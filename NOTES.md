# Notes

## Open questions
The spec is a short brief. These are the choices that the owner is likeliest to want changed.
- **What is the unloaded baseline?** Here it's the first round of each run, and nothing is saved between runs.
- **Which strain is "temperature-corrected"?** Here it's the strain due to load, so the concrete's free expansion is taken out along with the wire's.
- **How uneven may periods be?** Here every cycle has to fall within 5% of a period of where a steady note would put it.

## Rules that must always hold
1. No reading contains a crossing that was captured while the coil was driven, or that came from the previous gauge.
2. No gauge is called dead until a full sweep of it has failed in that round.
3. Periods are counted and timed exactly, however often the timer wraps around.
4. A note whose periods are inconsistent gives no strain value.
5. Mains hum and overtones are never reported as a gauge's pitch.
6. A change is measured only from the same gauge's unloaded reading, and temperature alone doesn't show up as a change.
