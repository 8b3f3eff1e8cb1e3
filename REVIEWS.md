# Reviews

## 2027-01-08, at a6b49b8
**No bug was found.**

### What was tried
- **Wrong pitches.** 1,296,000 readings of poor signals: slack wires at a half to a fifth of their range, overtones up to four times the fundamental, hum up to three times the signal, faint and short notes, wires out of range, and ranges down to 1 Hz wide. None of the 391,784 pitches reported was an overtone or hum, or was out by more than README.md's worst of 2.6 Hz.
- **Good signals.** 144,000 readings from README.md's table, with its corners and jumps of pitch. All were read to within 1 Hz.
- **`--check` and `--late-baseline`.** 1,500 files with faults, several cycles and extreme limits, against a separate model of README.md's rules. The changes, statuses, 56,604 verdicts, ratios, counts and exit codes all matched.
- **Input and output.** Empty, cut, doubled, linked and deeply nested files, repeated keys, extreme numbers and seeds, -40 and 85 °C, control characters in names, and full or closed output.
- **Size.** With both options, 50,000 gauges in three rounds took 91 s, and one gauge in 150,000 rounds took 63 s. A tenth of each took about a tenth as long.

### For the owner to decide
These follow README.md and NOTES.md, but could hurt a user.

1. **A poor baseline is "ok", and can pass a check that should fail.** A reading may be 1 Hz out, which is 7 µε at 1100 Hz, but the default margin is 2 µε. With `--check --seed 2`, the file below shows -110.3, "agrees", and exits with 0. The true change of -116 is "high". The only hint is a quality of 12% in round 1. With no load and a calculated change of 0, it shows +6.0 and "high". With `--seed 2417`, the baseline is 1.2 Hz out and still "ok". Should a check that rests on a poor reading be flagged?

       {"gauges": [{"name": "a", "gauge_factor": 3.304, "pitch_hz": 1100,
                    "signal": {"signal_mv": 10, "decay_ms": 110, "hum_mv": 0}}],
        "rounds": [{"name": "e"}, {"name": "l", "load": {"a": -116}, "calculated": {"a": -100}}]}

2. **A second empty round doesn't save the first recovery check.** README.md advises one for `--late-baseline`. Break a wire in round 1, and follow with an empty round, a load of 100, and a recovery round that leaves 90. The rows show +100.0 and +90.0, but the verdict is "unchecked" and the exit code is 1, as the ticket asks. Should that be "not recovered"?
3. **A late baseline can pass a check against itself.** Break a wire in round 1, and calculate 0 for it in an empty round 2. Its 0.0 "agrees" and counts as passed, though it would be 0.0 whatever was read. Should that be "unchecked"?
4. **Any remaining strain holds up a late baseline.** A gauge that missed round 1 still shows "no baseline" after a recovery round that leaves just 0.1 µε. This is part of the open question in NOTES.md.
