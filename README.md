# vwire

vwire lets a bridge engineer check a load calculation against the vibrating wire strain gauges of a simulated bridge. Each gauge holds a taut wire, whose pitch rises as the concrete stretches. The program sweeps a magnetic coil to pluck the wire, times the zero crossings of its fading note, and turns the pitch into a strain that's corrected for temperature.

## Reading a bridge
You describe the gauges in a JSON file, along with the *rounds* in which they're all read, and each round's load and temperature. The bridge is empty in the first round, and a gauge's strain in that round is its *baseline*.

These commands build the program, and read a footbridge when it's empty and then under a crowd.

    stet build -o tmp/vwire
    tmp/vwire examples/footbridge.json

```
Round 1, baseline: empty (877 ms)
gauge   pitch Hz  temp °C  strain µε  change µε  quality  sweep  status
deck     915.295     12.0     2750.4        0.0      92%  full   ok
soffit   809.982     12.0     2150.1        0.0      94%  full   ok

Round 2: crowd (749 ms)
gauge   pitch Hz  temp °C  strain µε  change µε  quality  sweep        status
deck     902.568     19.5     2690.4      -60.0      97%  narrow       ok
soffit   845.344     19.5     2360.0     +209.9      93%  narrow+full  ok
```

The **change** is the strain less the baseline, in microstrain (µε), and it's the number to compare with your calculation. Here the crowd compressed the deck by 60.0 and stretched the soffit by 209.9.

The **quality** is 100% for a perfectly even note, and 0% for the most uneven that's accepted. The time in each heading is the simulated board's. A typical reading is within 0.1 Hz, and "Fading notes" below gives the worst that were seen, which aren't bounds. A file gives the same report each time, and `--seed N` gives other noise and timing.

### Sweeps
The **sweep** column says how the wire was plucked.

| Sweep | Meaning |
|-|-|
| full | The gauge had given no pitch before, so the coil swept its whole range. |
| narrow | The coil swept 3% to each side of the gauge's last good pitch, which is quicker, and a pitch was found in that band. |
| narrow+full | The narrow sweep found no pitch in its band, so the coil then swept the whole range. This is normal after a large change. |

### Statuses
The **status** column says whether the row has a change, and if not, why. A missing number is printed as "-".

| Status | Meaning |
|-|-|
| ok | The gauge gave a strain and a change. |
| late baseline | The gauge missed round 1, and `--late-baseline` took this strain as its baseline. See "A late baseline". |
| no baseline | The gauge gave a strain, but has no baseline to measure a change from. |
| no temperature | The gauge gave a pitch, but its thermistor is broken, so there's no strain. |
| dead | The gauge gave no trustworthy pitch in this round, even after a full sweep. It's tried again in the next round, starting around its last good pitch if it has one. |

A dead gauge shows one of eight reasons. examples/dead-gauges.json gives each of them, and examples/viaduct.json is a larger bridge with hum, overtones and broken gauges.

| Reason | Meaning |
|-|-|
| no signal | There were few crossings or none, as from a cut wire on a quiet cable. |
| only mains hum | All that was heard was the 50 or 60 Hz of the mains, as from a cut wire on a humming cable. |
| pitch below range | The note was lower than the gauge's `low_hz`. |
| pitch above range | The note was higher than the gauge's `high_hz`. |
| ringing on an overtone | The note seemed to be two or three times the wire's pitch. Either its periods had an overtone's pattern, or a different note was heard after plucking below it. |
| inconsistent periods | The crossings were too uneven to count, as when hum or noise drowns the note. |
| too many crossings | Crossings came faster than they could be collected, as with very loud noise. |
| note too short | The note died away while it was timed, or faded enough to read low. |

### Exit codes
| Code | Meaning |
|-|-|
| 0 | Every gauge gave a change in every round, and no check failed. |
| 1 | A change was missing, and no check failed. |
| 2 | The file or the command line was refused. |
| 3 | Output was lost, whatever the readings and checks were. |
| 4 | With `--check`, a check failed. |

## Checking a load test
With `--check`, the program also says whether the bridge strained as you calculated, and whether it recovered afterwards.

    tmp/vwire examples/load-test.json --check

That file puts two trucks on a bridge, then four, and takes them off again.

```json
{
  "gauges": [
    {"name": "deck", "gauge_factor": 3.304, "pitch_hz": 905},
    {"name": "soffit", "gauge_factor": 3.304, "pitch_hz": 810}
  ],
  "rounds": [
    {"name": "empty", "celsius": 12},
    {"name": "two trucks", "celsius": 14, "load": {"deck": -42, "soffit": 93},
     "calculated": {"soffit": 100.04999, "deck": -47.25}},
    {"name": "four trucks", "celsius": 17, "load": {"deck": -85, "soffit": 188},
     "calculated": {"soffit": 200}},
    {"name": "trucks off", "celsius": 19, "load": {"soffit": 11}, "recovery": true}
  ]
}
```

A round that has verdicts gets a second table, and the output ends with their count.

```
Round 1, baseline: empty (877 ms)
gauge   pitch Hz  temp °C  strain µε  change µε  quality  sweep  status
deck     907.924     12.0     2706.0        0.0      93%  full   ok
soffit   813.262     12.0     2167.6        0.0      92%  full   ok

Round 2: two trucks (310 ms)
gauge   pitch Hz  temp °C  strain µε  change µε  quality  sweep   status
deck     900.170     14.0     2664.1      -41.9      97%  narrow  ok
soffit   829.598     14.0     2260.7      +93.1      96%  narrow  ok

gauge   change µε  calculated µε  ratio  verdict
deck        -41.9          -47.3    89%  agrees
soffit      +93.1         +100.0    93%  agrees

Round 3: four trucks (310 ms)
gauge   pitch Hz  temp °C  strain µε  change µε  quality  sweep   status
deck     891.794     17.0     2621.1      -84.9      96%  narrow  ok
soffit   845.576     17.0     2355.8     +188.2      95%  narrow  ok

gauge   change µε  calculated µε  ratio  verdict
soffit     +188.2         +200.0    94%  agrees

Round 4: trucks off (749 ms)
gauge   pitch Hz  temp °C  strain µε  change µε  quality  sweep        status
deck     905.353     19.0     2706.0        0.0      97%  narrow       ok
soffit   812.448     19.0     2178.7      +11.1      95%  narrow+full  ok

gauge   residual µε  peak µε  ratio  verdict
deck            0.0    -84.9     0%  recovered
soffit        +11.1   +188.2     6%  recovered

Checks: 5 passed, 0 failed, 0 unchecked
```

"How a load test is judged" below gives the rules behind each verdict.

## What you can rely on
Some rules are *proved*, which means that the compiler has checked them for every input. The rest are *tested*, on examples and on generated bridges. This is the short account, and the last three sections give the details and what the proofs assume.

**These are proved.**
- The reader counts no crossing until it has selected the gauge, stopped the coil, waited 8 ms and thrown away the earlier ones.
- Crossings are timed exactly however often the timer wraps, provided that the board answers promptly. Uneven periods, and mains hum by itself, never give a pitch.
- No gauge is called dead until its whole range has been swept in that round.
- A strain follows the formula under "The file". A change is that strain less the same gauge's baseline, which nothing replaces, and which is never taken in a round whose `load` loads that gauge.
- Each verdict follows the rules below from the measurements that it's given. No check passes on a missing change, or by comparing a baseline with itself.

**These are only tested.**
- A reported pitch is the wire's own, to within 1 Hz. That's known to fail now and then for poor signals, as "Overtones" and "Fading notes" show.
- A wire with a good signal is always read, and its change is the load that was applied.
- The simulation, the temperature, the quality and the reason for a dead gauge are right.
- The printed tables and the exit code show the measurements and verdicts that were worked out.

## The file
The file is a JSON object with `gauges`, `rounds`, optional `limits` (see "How a load test is judged") and an optional `mains_hz` of 50 (the default) or 60, written as a whole number. The first round is the baseline, and can't have a load.

A number with more decimals than its field allows is refused, and not rounded, though zeros at its end don't count. A *whole number* is written with no point and no exponent, so 450.0 is refused. The other numbers can have any decimals.

| A gauge's field | Default | Meaning |
|-|-|-|
| `name` | required | Different for each gauge |
| `gauge_factor` | required | Microstrain per digit, above 0 and up to 10, with at most 4 decimals. A pitch of f Hz is f²/1000 digits |
| `thermal_factor` | 2.2 | Microstrain per °C, within ±100, with at most 2 decimals: the wire's expansion less the concrete's |
| `low_hz`, `high_hz` | 450, 1200 | The range of a full sweep, as whole numbers from 400 to 6000, with `low_hz` the lower |
| `pitch_hz` | required | The simulated wire's pitch, unloaded at 20 °C, up to 20,000 |
| `signal` | | An object with any of the following, for the simulation |
| &emsp;`signal_mv`, `hum_mv`, `noise_mv` | 30, 2, 0.2 | Levels, up to 1000 |
| &emsp;`decay_ms` | 500 | The time for the note to fade by a factor of e, from 1 to 60,000 |
| &emsp;`second_overtone`, `third_overtone` | 0.05, 0.1 | The strength of the modes at 2 and 3 times the pitch, up to 4 times the fundamental's |

| A round's field | Default | Meaning |
|-|-|-|
| `name` | required | Its heading |
| `celsius` | 20 | The temperature of every gauge, from -40 to 85, with at most 2 decimals |
| `load` | none | The microstrain at each named gauge, within ±1,000,000. Stretching is positive |
| `broken_wires`, `broken_thermistors` | none | Lists of gauges that have that fault in this round |
| `calculated` | none | The expected change of each named gauge, in microstrain within ±1,000,000. It's rounded to a tenth |
| `recovery` | false | Whether the test load is off. Any `load` in such a round simulates the strain that remains |

Strain is `gauge_factor × f²/1000 + thermal_factor × (°C − 20)`. That includes the wire's own tension, so it's the change that you compare with a load calculation.

## How a load test is judged
Only "agrees" and "recovered" pass. "unchecked" neither passes nor fails, and its row has "-" for every number but the calculated. The missing change behind it, or behind a late baseline, still gives exit code 1, if nothing failed.

The ratio is the second column over the third, as a whole percentage, or "-" if the third is zero. Verdicts use the strains as printed and never the rounded ratio, so two rows with the same ratio can differ. Ratios and calculated changes are rounded with halves away from zero.

| A field of `limits` | Default | Meaning |
|-|-|-|
| `low_percent` | 60 | The least change that agrees, as a percentage of the calculated. A whole number from 0 to 100 |
| `high_percent` | 110 | The greatest. A whole number from 100 to 1000 |
| `residual_percent` | 20 | The greatest residual, as a percentage of the peak. A whole number from 0 to 100 |
| `margin` | 2 | The microstrain allowed for reading error, from 0 to 100, with at most 1 decimal |

**A gauge with a high pitch and a large factor needs a wider `margin`,** even if its signal is good. At 5900 Hz and a `gauge_factor` of 3.304, an error of 0.1 Hz is 3.9 microstrain. The default margin failed 23 of 4,000 such gauges that were never loaded, and a margin of 5 failed none. To set that for the whole file, add `"limits": {"margin": 5}`.

**A poor signal's baseline can be out by more than the margin, and so turn a verdict** either way. Its error is in every later change, and "Fading notes" shows one of over 22 microstrain. A row's quality is that of its own reading, and says nothing of its baseline. No reading is flagged for its quality.

### Against the calculation
Each gauge named in a round's `calculated` gets the first of these verdicts that applies. If its calculated change is negative, it's judged with the signs of both changes flipped.

1. "unchecked" if it has no change in this round, or takes its late baseline in it.
2. "agrees" if the change is from `low_percent` of the calculated, less the margin, to `high_percent` of it, plus the margin, ends included.
3. "high" if it's above that, or the calculated is zero.
4. "reversed" if it's below minus the margin.
5. "low".

### Recovery
In a recovery round, every gauge gets a verdict on the latest *cycle*, which is an unbroken run of rounds that are neither round 1 nor recovery rounds. So recovery rounds in a row judge the same cycle.

A gauge's *movement* is its change, less its change in the round just before the cycle. The *peak* is its movement of greatest size in the cycle, the earliest in a tie, and the *residual* is its movement now. So strain that an earlier cycle left behind doesn't count against this one.

If a gauge takes a late baseline during a cycle, and no earlier round of the run put a `load` other than 0 on it, that cycle begins just after the baseline, for that gauge. Loads on other gauges have no say. It's "unchecked" for that cycle if it was loaded before its baseline, or if the baseline is in the cycle's last round.

1. "unchecked" if a change is missing now, just before the cycle, or from even one round of the cycle.
2. "recovered" if the residual's size is at most `residual_percent` of the peak's size, plus the margin.
3. "not recovered".

### Files that are refused
These give exit code 2 before any reading:
- a value out of range or with too many decimals, or an unknown gauge in `calculated`
- a calculated change in round 1 or in a recovery round
- a recovery round that's first or second
- `--check` on a file with no calculated change and no recovery round.

Without `--check`, the fields `calculated`, `recovery` and `limits` are still validated, and otherwise ignored.

## A late baseline
A gauge that gives no strain in round 1 normally shows "no baseline" for the rest of the run. With `--late-baseline`, it takes its baseline from its next reading that gives a strain, **in a round that puts no load on it.**

    tmp/vwire examples/loose-lead.json --late-baseline

```
Round 1, baseline: morning (877 ms)
gauge   pitch Hz  temp °C  strain µε  change µε  quality  sweep  status
deck     907.924     12.0     2706.0        0.0      93%  full   ok
soffit   813.262        -          -          -      92%  full   no temperature

Round 2: lead refitted (310 ms)
gauge   pitch Hz  temp °C  strain µε  change µε  quality  sweep   status
deck     907.567     13.0     2706.0        0.0      97%  narrow  ok
soffit   812.871     13.0     2167.7        0.0      97%  narrow  late baseline

Round 3: crowd (311 ms)
gauge   pitch Hz  temp °C  strain µε  change µε  quality  sweep   status
deck     895.094     19.5     2646.0      -60.0      96%  narrow  ok
soffit   830.482     19.5     2277.7     +110.0      95%  narrow  ok
```

- In that round its change is 0.0, and its status is "late baseline". From then on its change is its strain less that baseline, which nothing replaces. Each gauge goes its own way.
- Until then its rows are as without the option. A pitch with no temperature gives no strain, so it isn't enough.
- A baseline under load would hide that load in every later change. So the gauge waits while the round's `load` gives it anything but 0, however little, and even in a recovery round. A load on other gauges doesn't hold it up. To give gauges a second chance before the test begins, start with two or more empty rounds.
- Earlier rounds aren't filled in, so the exit code is still 1, unless a check failed or output was lost.
- `--check` leaves that 0.0 "unchecked", since it would be 0.0 whatever was read. It judges the gauge's recovery from just after its baseline, if nothing had loaded it before. See "Recovery".

The option alters no pitch, temperature or strain, and no row of a gauge that gave a strain in round 1.

## Which signals have to be read
A poor signal may be rejected, but one that's at least this good has to be read, to within 1 Hz. That's so in the first round and after any move of its pitch, provided that the pitch is at least 1 Hz inside the gauge's range. A wider range is swept faster, and so plucks more weakly.

| `high_hz − low_hz`, up to | `signal_mv`, from | `decay_ms` | Each overtone, up to | `hum_mv`, up to | `noise_mv`, up to |
|-|-|-|-|-|-|
| 750 (the default) | 25 | 400 to 3000 | 0.15 | a tenth of the signal | 0.25 |
| 2100 | 30 | 500 to 3000 | 0.1 | a fifteenth of it | 0.2 |
| 5600 | 100 | 500 to 3000 | 0.05 | a fiftieth of it | 0.3 |

With the default signal and hum, gauges whose notes fade in 150 ms or less are often dead, because the note turns uneven during its overtone check. In a first round that's about 3 in 10 at 150 ms and nearly 9 in 10 at 120 ms, and those get no baseline unless `--late-baseline` gives them one.

## Overtones
A slack wire can ring on an overtone that lies in its gauge's range. Every sweep wakes its fundamental too, which makes the overtone's periods long and short in a pattern that repeats every two or three.

**A note is refused if such a pattern changes its periods by more than a limit,** on average over the 100 ms that it's timed. The limit is 1% for a gauge that has no last good pitch. It's a third of that for a narrow sweep, which wakes a fundamental less, and a half for the full sweeps after a failed narrow one, which can build an overtone up. Noise or hum can give a sound note a pattern too, so a few readings of poor signals are lost.

Noise can also hide a pattern, so the crossings can't always settle it. On the hardest wire that a search found, an overtone was still reported in 2 of 202,684 readings. That wire had slackened from 405 to 135 Hz, with a `signal_mv` of 0.2, a `noise_mv` of 0.35, a `decay_ms` of 50,000 and a `third_overtone` of 4. Among wires drawn near the six hardest, it was 1 in 304,336, again with more noise than signal. These are measurements, and not bounds.

The guard covers only the second and the third overtones. A slack wire that rang on a fourth or a fifth could be misread.

## Fading notes
A note that has faded nearly to the comparator's threshold takes ever longer to pass it. So it reads low, and its pitch seems to sag.

**A note is refused if its pitch sags by more than 0.6 Hz during the 100 ms that it's timed,** going by the parabola that best fits the times of its pulses. The gauge is then treated as for any other rejection, and the reason is "note too short" unless another applies too. A note that was timed well, and sags only during its overtone check, keeps its first reading.

The aim is that no pitch is over 1 Hz out where hum, noise and overtones are no worse than the defaults. Noise can hide the sag of a barely audible note, and so can a loud overtone, so a few get through. These are the worst errors in four trials of a million simulated readings each, many of which were rejected.

| Hum, noise and overtones | Notes | Pitches reported | Over 1 Hz out | Worst, Hz | Worst µε, up to 1200 Hz | Worst µε, up to 6000 Hz |
|-|-|-:|-:|-:|-:|-:|
| Up to the defaults | Any level and length | 445,705 | 3 | 1.3 | 7 | 29 |
| Up to the defaults | Short, barely audible and noisy | 131,563 | 207 | 1.6 | 8 | 36 |
| Poorer | Any level and length | 380,694 | 9 | 1.4 | 10 | 22 |
| Poorer | Short and faint, with loud overtones | 181,598 | 513 | 2.6 | 17 | 29 |

The microstrain are those of one reading, at a gauge factor of 3.304. A hertz is `gauge_factor × f/500` microstrain, so it costs more at a high pitch. A change has the baseline's error in it too.

**All of these figures are the worst seen, and not bounds.** A later search found an error of 2.9 Hz, below 1200 Hz. With `--seed 268`, this baseline is that much too low. The empty bridge then shows +22.7 microstrain and "ok", at a quality of 95%.

```json
{"gauges": [{"name": "a", "gauge_factor": 3.304, "pitch_hz": 1196.6,
             "signal": {"signal_mv": 74, "decay_ms": 73, "hum_mv": 0, "noise_mv": 0.01,
                        "second_overtone": 0, "third_overtone": 4}}],
 "rounds": [{"name": "e"}, {"name": "still empty"}]}
```

## How it's built
src/reader.stet is the driver. It sees only the port in src/board.stet: a multiplexer, a coil, a 16-bit timer at 4 MHz, a queue of 32 captured edges and a thermistor. src/simulation/ implements that port, by driving a model of each wire sample by sample. src/gate.stet pairs the edges of 100 ms into pulses, and src/note.stet turns those into a pitch, or rejects them.

src/gauge.stet turns a reading into a strain and a change, src/survey.stet runs the rounds, and src/report.stet lays them out. For `--check`, src/verdict.stet has the rules, src/cycle.stet follows each gauge's cycles, and src/load_test.stet applies both to each round.

Each module's tests are beside it. src/main.tests and src/end_to_end/ run the whole command, and the scripts in test/ run the built program on large sites. `stet prove --thorough` checks the proofs, and `stet test --thorough --scripts` runs all of the tests.

## What's proved
The proofs about the reader start at the board's port and end at each round's list of measurements. They hold whatever the board answers, unless they say otherwise. That the simulated board bears each round's own load, and so that a baseline is really read unloaded, is only tested.

A *gate* is 100 ms of listening. An *edge* is a zero crossing, and a *pulse* is a rising edge and the falling one after it.

- **No stale crossings.** The reader takes no crossing until it has selected that gauge, stopped the coil, waited 8 ms and then cleared the queue. No other code selects a gauge, drives the coil or takes a crossing. That the amplifier has recovered in 8 ms is only tested, with the simulated board's loudest echo.
- **True times.** A gate's pulses are exactly the rising and falling edges that it took from its 100 ms, each at its true time, however often the timer wraps. A gate in which the board reports a lost edge gives no pitch. The times assume that the timer is read, and each edge collected, within one wrap (16 ms). The reader's part in that is proved: during a gate it reads the timer after each capture, and pauses only at an empty queue, for at most 1 ms. The board's part is assumed.
- **The pitch.** A reading's pitch is the number of periods over their time, to the nearest millihertz, in one gate of that same reading. That gate's pulses span at least 90 ms and are *steady*: each is within 5% of a period of where a perfectly even note would put it. So no period is more than 10% from the average, and none is over 3 ms, which rules out mains hum by itself.
- **Fading notes.** A gate whose pulses sag never gives a pitch, a strain, a baseline or the center of a narrow sweep, whichever sweep or check heard it. No other gate is refused for sagging. In the proofs the sag is a weighted sum of the pulses' times, and that its limit comes to about 0.6 Hz is only tested.
- **Good notes are accepted.** A gate's pulses give a pitch if they're steady, don't sag, miss at most three periods of the gate, have a rate in the band that was swept, and have periods within 1% of each other, or 0.5% in a reading that began with a narrow sweep. A gauge whose last gate gave a pitch is never called dead, unless that was an overtone check which heard a different note. Of the pitches that pass their checks in one reading, the one with the highest quality is reported. That a wire gives such pulses, and that a higher quality means a more even note, are only tested.
- **Dead gauges.** A gauge is called dead only after the coil has swept its whole range in that round, and the reader has then listened. That sweep's tones last at least a millisecond each, and are at most about a 120th of the range apart. That they wake the wire is only tested.
- **Narrow sweeps.** If the reader has a last good pitch for a gauge, it starts with a narrow sweep. If that fails, it tries at least twice more before it calls the gauge dead. It's only tested that the pitch is remembered between rounds, that the coil plays the narrow sweep's tones, and that more than one of the later tries covers the whole range.
- **Overtones.** A pitch that a full sweep finds is checked by plucking at a half and a third of it, and listening again. It's kept only if the reader then hears the same note to within 1%, silence, only hum, or a note that dies before the gate ends. A different note rules it out, even one that sags, and is never reported in its place. A narrow sweep has no such check. It's only tested that the reader tells those sounds apart, that either kind of sweep exposes an overtone, and that a pattern over its limit is refused.
- **The strain.** It's the formula above, to the nearest tenth, of that measurement's own pitch and temperature and that gauge's factors. There's a strain exactly when there's both a pitch and a temperature. A higher pitch never gives less strain, and a pitch that moved by just what the thermal factor gives for a change of temperature gives the same strain. Turning the thermistor's reading into degrees is only tested.
- **The change.** It's the strain less the same gauge's baseline, which is its strain in the first round if it gave one. Once a gauge has a baseline, later rounds never alter it, and a file whose first round has a load is never accepted.
- **Late baselines.** Without `--late-baseline`, a gauge that gave no strain in the first round never gets a baseline. With it, the gauge takes the first strain that it gives in a round whose `load` has nothing for it but 0, and never one under load. Just the measurement that became a baseline is marked as one, in whichever round. Its status is "late baseline" unless the report is told that it's round 1.

The proofs about `--check` start at each round's list of measurements, its loads and its rounded calculated changes, and end at the verdicts and their count.

- **Verdicts.** Each gauge gets just the verdict that the rules above give, from its own changes and the file's limits. That includes finding the latest cycle, where it begins after a late baseline, its peak and the residual. Whatever the limits, a change that equals the calculated agrees, and one that goes the wrong way by more than the margin doesn't.
- **Missing readings.** No check passes unless the gauge gave a change in that round. A recovery also needs one just before the cycle, and in every round of it. A check of a measurement that's marked as a baseline is always "unchecked".
- **The count.** Each of a round's verdicts is counted once, and only "agrees" and "recovered" as passed.
- **Checking leaves the readings alone.** The code that checks can't use the board or edit a change, and the simulated gauges are the same whatever `calculated`, `recovery` and `limits` say.
- **Misplaced fields.** A file is never accepted with a recovery round first or second, or with a calculated change in round 1 or a recovery round.

## What's only tested
- **That a reported pitch is the wire's own,** and not an overtone or a note that hum has bent. Generated wires, in every range and from loud to faint, have to give their own pitch or no reading, and so do test/overtones.sh's 1,800 wires that slacken. It isn't always so, as "Overtones" shows.
- **That refusing a note that sags keeps a pitch within 1 Hz.** Generated wires with little noise are tried at the faintest level at which they're read, and test/fading.sh tries 18,000 readings of short notes with up to the default hum and noise. It isn't always so, as "Fading notes" shows.
- **That a good signal is read.** Generated wires that meet the table of signals have to be read to 1 Hz, and test/jumps.sh tries 32,000 readings in the table's hardest corner. Plucks can cancel by chance, so a failure is very rare and not impossible.
- **That a change is the load that was applied.** test/changes.sh checks 20,000 readings to 2 microstrain.
- **That `--check` prints the right verdicts beside the same readings,** which takes in rounding the calculated changes, handing each round's measurements to the checks, the ratios and exit code 4. Generated load tests are compared with a model's verdicts on a plain run, and test/check.sh tries 8,000 checks.
- **That `--late-baseline` prints those changes and that status, and alters nothing else.** Generated runs are compared with a model's rows on a run without it, and with a model's verdicts under `--check`. test/late.sh tries 12,000 readings of fading notes.
- The quality figure, the reason that's given for a dead gauge, the simulation, the rest of reading the file, and passing the measurements on to the printed tables and the exit code.

## What's checked as it runs
A board that gave an edge from before its gate opened would stop the program with a panic, and so would switching gauges on the simulated board while its coil is driven. It isn't proved that the program never panics, or that it always finishes.
