# vwire

Reads the vibrating wire strain gauges of a simulated bridge. For each gauge it sweeps a coil to pluck the wire, times the zero crossings of the fading note, and prints the temperature-corrected strain and its change from the unloaded baseline. After a gauge's first good reading, it sweeps only around the last pitch.

    stet build -o tmp/vwire
    tmp/vwire examples/footbridge.json

```
Round 1, baseline: empty (877 ms)
gauge   pitch Hz  temp °C  strain µε  change µε  quality  sweep  status
deck     915.295     12.0     2750.4        0.0      89%  full   ok
soffit   809.970     12.0     2150.0        0.0      90%  full   ok

Round 2: crowd (749 ms)
gauge   pitch Hz  temp °C  strain µε  change µε  quality  sweep        status
deck     902.568     19.5     2690.4      -60.0      97%  narrow       ok
soffit   845.339     19.5     2359.9     +209.9      93%  narrow+full  ok
```

The time of a round is the simulated board's. Quality is 100% for perfectly even cycles, and 0% for the most uneven that are accepted. A typical reading is within 0.1 Hz, and a poor signal can put one out by a hertz or two.

examples/viaduct.json has hum, overtones and broken gauges. `--seed N` gives other noise and timing. The exit code is 0 if every gauge gave a change in every round, 1 if any didn't, 2 for a bad file or command line, and 3 if output was lost.

## The file
It's JSON, with `gauges`, `rounds` and an optional `mains_hz` of 50 (the default) or 60. The first round is the baseline, and can't have a load.

| A gauge's field | Default | Meaning |
|-|-|-|
| `name` | required | Different for each gauge |
| `gauge_factor` | required | Microstrain per digit, above 0 and up to 10. A pitch of f Hz is f²/1000 digits |
| `thermal_factor` | 2.2 | Microstrain per °C, within ±100: the wire's expansion less the concrete's |
| `low_hz`, `high_hz` | 450, 1200 | The range of a full sweep, within 400 to 6000 |
| `pitch_hz` | required | The simulated wire's pitch, unloaded at 20 °C, up to 20,000 |
| `signal` | | An object with any of the following, for the simulation |
| &emsp;`signal_mv`, `hum_mv`, `noise_mv` | 30, 2, 0.2 | Levels, up to 1000 |
| &emsp;`decay_ms` | 500 | The time for the note to fade by a factor of e, from 1 to 60,000 |
| &emsp;`second_overtone`, `third_overtone` | 0.05, 0.1 | The strength of the modes at 2 and 3 times the pitch, up to 4 times the fundamental's |

| A round's field | Default | Meaning |
|-|-|-|
| `name` | required | Its heading |
| `celsius` | 20 | The temperature of every gauge, from -40 to 85 |
| `load` | none | The microstrain at each named gauge, within ±1,000,000. Stretching is positive |
| `broken_wires`, `broken_thermistors` | none | Lists of gauges that have that fault in this round |

Strain is `gauge_factor × f²/1000 + thermal_factor × (°C − 20)`. That includes the wire's own tension, so it's the change that you compare with a load calculation.

## Which signals have to be read
A poor signal may be rejected, but one that's at least this good has to be read, to within 1 Hz. That's so in the first round and after any move of its pitch, provided that the pitch is at least 1 Hz inside the gauge's range. A wider range is swept faster, and so plucks more weakly.

| `high_hz − low_hz`, up to | `signal_mv`, from | `decay_ms` | Each overtone, up to | `hum_mv`, up to | `noise_mv`, up to |
|-|-|-|-|-|-|
| 750 (the default) | 25 | 400 to 3000 | 0.15 | a tenth of the signal | 0.25 |
| 2100 | 30 | 500 to 3000 | 0.1 | a fifteenth of it | 0.2 |
| 5600 | 100 | 500 to 3000 | 0.05 | a fiftieth of it | 0.3 |

## How it's built
src/reader.stet is the driver. It sees only the port in src/board.stet: a multiplexer, a coil, a 16-bit timer at 4 MHz, a queue of 32 captured edges and a thermistor. src/simulation/ implements that port, by driving a model of each wire sample by sample. src/note.stet turns edges into a pitch, or rejects them.

## What's proved
- The reader takes no crossing from the board until it has selected that gauge, stopped the coil, waited out the amplifier's recovery and then cleared the queue. That the wait is long enough is only tested, on the simulated board.
- A gauge is called dead only after a sweep of its whole range was tried in that round. That a sweep's tones cover its range, and that a narrow sweep comes first, are only tested.
- Timestamps are placed exactly across the timer's wraparound, provided that the timer is read, and each edge collected, within one wrap (16 ms). That the reader is always that prompt is only tested.
- A pitch is the number of periods in the captured pulses over their time, to the nearest millihertz. It's given only if every pulse is within 5% of a period of its place, so no period is more than 10% from the average. Pairing edges into pulses, and passing the pitch on to the table, are only tested.
- There's a strain only when there's both an accepted note and a temperature. A change is that strain less the gauge's first one, and later rounds never alter the baseline.

## What's only tested
Rejecting hum and overtones, the accuracy of a reading, the strain and thermistor formulas, reading the file and printing the tables. Generated wires with random hum, noise and overtones have to give their own pitch or no reading, and test/run.sh checks 20,000 readings against the loads that were applied, to 2 microstrain.
