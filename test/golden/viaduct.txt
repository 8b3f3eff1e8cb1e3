Round 1, baseline: closed at dawn (2512 ms)
gauge            pitch Hz  temp °C  strain µε  change µε  quality  sweep  status
midspan-top       907.885      8.0     2696.9        0.0      89%  full   ok
midspan-bottom    793.222      8.0     2052.5        0.0      91%  full   ok
by-power-line     855.666      8.0     2392.7        0.0      48%  full   ok
off-center-coil   566.087      8.0     1275.3        0.0      76%  full   ok
rebar            2483.651      8.0     2405.9        0.0      87%  full   ok
pier              502.979      8.0      809.5        0.0      89%  full   ok

Round 2: still closed at noon (934 ms)
gauge            pitch Hz  temp °C  strain µε  change µε  quality  sweep   status
midspan-top       902.393     23.0     2697.1       +0.2      97%  narrow  ok
midspan-bottom    786.934     23.0     2052.7       +0.2      95%  narrow  ok
by-power-line     849.814     23.0     2392.7        0.0      87%  narrow  ok
off-center-coil   558.837     23.0     1275.2       -0.1      95%  narrow  ok
rebar            2479.814     23.0     2405.9        0.0      96%  narrow  ok
pier              492.963     23.0      809.5        0.0      96%  narrow  ok

Round 3: one truck (930 ms)
gauge            pitch Hz  temp °C  strain µε  change µε  quality  sweep   status
midspan-top       894.236     24.5     2652.0      -44.9      96%  narrow  ok
midspan-bottom    799.649     24.5     2122.6      +70.1      97%  narrow  ok
by-power-line     853.655        -          -          -      89%  narrow  no temperature
off-center-coil   562.063     24.5     1293.1      +17.8      96%  narrow  ok
rebar            2512.222     24.5     2470.0      +64.1      95%  narrow  ok
pier              488.241     24.5      797.5      -12.0      96%  narrow  ok

Round 4: four trucks (2513 ms)
gauge            pitch Hz  temp °C  strain µε  change µε  quality  sweep        status
midspan-top       870.914     25.0     2517.1     -179.8      94%  narrow       ok
midspan-bottom    838.240     25.0     2332.5     +280.0      87%  narrow+full  ok
by-power-line     866.635     25.0     2492.5      +99.8      85%  narrow       ok
off-center-coil   573.536     25.0     1347.2      +71.9      95%  narrow       ok
rebar                   -     25.0          -          -        -  narrow+full  dead: only mains hum
pier                    -     25.0          -          -        -  narrow+full  dead: pitch below range
