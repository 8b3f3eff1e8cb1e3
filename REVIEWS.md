# Reviews

## 2027-01-08, at a6b49b8
**No bug was found.**

### What was tried
- **Wrong pitches.** 1,296,000 readings of poor signals: slack wires at a half to a fifth of their range, overtones up to four times the fundamental, hum up to three times the signal, faint and short notes, wires out of range, and ranges down to 1 Hz wide. None of the 391,784 pitches reported was an overtone or hum, or was out by more than README.md's worst of 2.6 Hz.
- **Good signals.** 144,000 readings from README.md's table, with its corners and jumps of pitch. All were read to within 1 Hz.
- **`--check` and `--late-baseline`.** 1,500 files with faults, several cycles and extreme limits, against a separate model of README.md's rules. The changes, statuses, 56,604 verdicts, ratios, counts and exit codes all matched.
- **Input and output.** Empty, cut, doubled, linked and deeply nested files, repeated keys, extreme numbers and seeds, -40 and 85 °C, control characters in names, and full or closed output.
- **Size.** With both options, 50,000 gauges in three rounds took 91 s, and one gauge in 150,000 rounds took 63 s. A tenth of each took about a tenth as long.

### For the owner to decide
These follow README.md and NOTES.md, but could hurt a user.

1. **A poor baseline is "ok", and can pass a check that should fail.** A reading may be 1 Hz out, which is 7 µε at 1100 Hz, but the default margin is 2 µε. With `--check --seed 2`, the file below shows -110.3, "agrees", and exits with 0. The true change of -116 is "high". The only hint is a quality of 12% in round 1. With no load and a calculated change of 0, it shows +6.0 and "high". With `--seed 2417`, the baseline is 1.2 Hz out and still "ok". Should a check that rests on a poor reading be flagged?

       {"gauges": [{"name": "a", "gauge_factor": 3.304, "pitch_hz": 1100,
                    "signal": {"signal_mv": 10, "decay_ms": 110, "hum_mv": 0}}],
        "rounds": [{"name": "e"}, {"name": "l", "load": {"a": -116}, "calculated": {"a": -100}}]}

2. **A second empty round doesn't save the first recovery check.** README.md advises one for `--late-baseline`. Break a wire in round 1, and follow with an empty round, a load of 100, and a recovery round that leaves 90. The rows show +100.0 and +90.0, but the verdict is "unchecked" and the exit code is 1, as the ticket asks. Should that be "not recovered"?
3. **A late baseline can pass a check against itself.** Break a wire in round 1, and calculate 0 for it in an empty round 2. Its 0.0 "agrees" and counts as passed, though it would be 0.0 whatever was read. Should that be "unchecked"?
4. **Any remaining strain holds up a late baseline.** A gauge that missed round 1 still shows "no baseline" after a recovery round that leaves just 0.1 µε. This is part of the open question in NOTES.md.

## 2027-01-08, a second review, at 0a31ddd
**One bug was found.** It's rare, and needs an extreme signal.

### Bug: a slack wire's second overtone is reported as its pitch
Run this file with `--check --seed 185`. Seeds 705 and 3568 do it too.

    {"gauges": [{"name": "a", "gauge_factor": 3.304, "pitch_hz": 474, "low_hz": 473, "high_hz": 500,
                 "signal": {"signal_mv": 0.4, "decay_ms": 60000, "hum_mv": 0, "noise_mv": 0.4,
                            "second_overtone": 4, "third_overtone": 4}}],
     "rounds": [{"name": "e"}, {"name": "l", "load": {"a": -545.6}, "calculated": {"a": 45}}]}

- **The right answer.** The load slackens the wire to 244.0 Hz, which is below its range. So it's dead in round 2, the verdict is "unchecked", and the exit code is 1. SPEC.md says that overtones are rejected, and rule 5 of NOTES.md says that the second is never reported as a pitch, with no exception for a poor signal.
- **What the program did.** It reported twice the pitch as "ok", so a compression of 545.6 µε shows as a stretch of 43.7. The verdict was "agrees", and the exit code 0.

      a       487.907     20.0      786.5      +43.7      44%  narrow  ok

- **How often.** Of seeds 1 to 30,000, the gauge got a baseline with 3,970, and 11 of those then gave the overtone, all on a narrow sweep. A similar wire did it with 0.4 mV of hum at 60 Hz. It was seen only in this range, with a faint, noisy, very long note and both overtones at 4.

### What was tried
- **Overtones.** 312,000 readings of wires that slacken until their second or third overtone lies near their old pitch. Two thirds were aimed by searching a separate model of the narrow sweep for the signals that it comes nearest to accepting, and those found the bug. No third overtone got through, and nothing did in the default range.
- **The worst error in pitch.** 320,000 first readings, with the signals bred from the worst so far. See 1 below.
- **Good signals near the ends of a range.** 480,000 first readings, in the widest range of each row of README.md's table, placed from 400 to 6000 Hz, with both mains and up to 1000 mV. All were read to within 1 Hz.
- **Temperature and rounding.** All 12,501 temperatures from -40 to 85 °C gave the formula's strain, at a thermal factor of 100. 10,000 calculated changes that end in a half all rounded away from zero.
- **Forms of input.** Exponents, quoted numbers, nulls, "NaN", -0.0, a byte order mark, a fault listed twice, a pipe, a folder, and misspelled or repeated options. Each was read, or refused with a message.

### For the owner to decide
1. **A fading note can be further out than README.md's worst measured error,** which is 2.6 Hz and 17 µε. With `--seed 268`, the baseline below is 2.9 Hz low, so an empty bridge shows +22.7 µε, "ok", at a quality of 95%, and exits with 0. Of 500 seeds, 11 gave a baseline, and all 11 were over 1 Hz low. This adds to the first review's question about poor baselines.

       {"gauges": [{"name": "a", "gauge_factor": 3.304, "pitch_hz": 1196.6,
                    "signal": {"signal_mv": 74, "decay_ms": 73, "hum_mv": 0, "noise_mv": 0.01,
                               "second_overtone": 0, "third_overtone": 4}}],
        "rounds": [{"name": "e"}, {"name": "still empty"}]}

2. **At a high pitch, even a good signal can fail the default margin.** With `--check --seed 9`, the gauge below is "not recovered" and the exit code is 4, though it was never loaded and each reading is within 0.1 Hz. That's about 1 run in 100 to 200, and none in 2,000 at 3400 Hz. Should README.md advise a wider margin for such gauges?

       {"gauges": [{"name": "a", "gauge_factor": 3.304, "pitch_hz": 5900, "low_hz": 3900, "high_hz": 6000}],
        "rounds": [{"name": "e"}, {"name": "l"}, {"name": "r", "recovery": true}]}

3. **Some numbers within README.md's ranges are refused for their decimals,** such as a `gauge_factor` of 0.39102, a `thermal_factor` of 2.125, a `celsius` of 21.111 or a `low_hz` of 450.0. The messages are clear, but neither README.md nor NOTES.md gives these limits.
