Round 1, baseline: closed at dawn (2639 ms)
gauge            pitch Hz  temp °C  strain µε  change µε  quality  sweep  status
midspan-top       907.883      8.0     2696.9        0.0      95%  full   ok
midspan-bottom    793.233      8.0     2052.5        0.0      94%  full   ok
by-power-line     855.600      8.0     2392.3        0.0      73%  full   ok
off-center-coil   565.889      8.0     1274.4        0.0      71%  full   ok
rebar            2483.685      8.0     2406.0        0.0      89%  full   ok
pier              502.957      8.0      809.4        0.0      92%  full   ok

Round 2: still closed at noon (937 ms)
gauge            pitch Hz  temp °C  strain µε  change µε  quality  sweep   status
midspan-top       902.389     23.0     2697.1       +0.2      97%  narrow  ok
midspan-bottom    786.932     23.0     2052.6       +0.1      96%  narrow  ok
by-power-line     849.843     23.0     2392.9       +0.6      81%  narrow  ok
off-center-coil   558.828     23.0     1275.1       +0.7      95%  narrow  ok
rebar            2479.808     23.0     2405.9       -0.1      95%  narrow  ok
pier              492.966     23.0      809.5       +0.1      95%  narrow  ok

Round 3: one truck (935 ms)
gauge            pitch Hz  temp °C  strain µε  change µε  quality  sweep   status
midspan-top       894.257     24.5     2652.1      -44.8      96%  narrow  ok
midspan-bottom    799.648     24.5     2122.6      +70.1      96%  narrow  ok
by-power-line     853.657        -          -          -      89%  narrow  no temperature
off-center-coil   562.074     24.5     1293.2      +18.8      94%  narrow  ok
rebar            2512.209     24.5     2469.9      +63.9      94%  narrow  ok
pier              488.253     24.5      797.5      -11.9      96%  narrow  ok

Round 4: four trucks (2537 ms)
gauge            pitch Hz  temp °C  strain µε  change µε  quality  sweep        status
midspan-top       870.919     25.0     2517.1     -179.8      95%  narrow       ok
midspan-bottom    838.251     25.0     2332.6     +280.1      93%  narrow+full  ok
by-power-line     866.643     25.0     2492.5     +100.2      86%  narrow       ok
off-center-coil   573.526     25.0     1347.1      +72.7      95%  narrow       ok
rebar                   -     25.0          -          -        -  narrow+full  dead: only mains hum
pier                    -     25.0          -          -        -  narrow+full  dead: pitch below range
