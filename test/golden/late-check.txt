Round 1, baseline: first (727 ms)
gauge   pitch Hz  temp °C  strain µε  change µε  quality  sweep  status
deck     904.981     20.0     2705.9        0.0      94%  full   ok
soffit         -     20.0          -          -        -  full   dead: only mains hum

Round 2: second (595 ms)
gauge   pitch Hz  temp °C  strain µε  change µε  quality  sweep   status
deck     904.996     20.0     2706.0       +0.1      97%  narrow  ok
soffit   809.998     20.0     2167.7        0.0      93%  full    late baseline

Round 3: two trucks (311 ms)
gauge   pitch Hz  temp °C  strain µε  change µε  quality  sweep   status
deck     897.950     20.0     2664.1      -41.8      96%  narrow  ok
soffit   827.197     20.0     2260.8      +93.1      96%  narrow  ok

gauge   change µε  calculated µε  ratio  verdict
deck        -41.8          -47.0    89%  agrees
soffit      +93.1         +100.0    93%  agrees

Round 4: off (311 ms)
gauge   pitch Hz  temp °C  strain µε  change µε  quality  sweep   status
deck     904.991     20.0     2706.0       +0.1      96%  narrow  ok
soffit   809.988     20.0     2167.7        0.0      95%  narrow  ok

gauge   residual µε  peak µε  ratio  verdict
deck           +0.1    -41.8     0%  recovered
soffit          0.0    +93.1     0%  recovered

Round 5: four trucks (749 ms)
gauge   pitch Hz  temp °C  strain µε  change µε  quality  sweep        status
deck     890.663     20.0     2621.0      -84.9      97%  narrow       ok
soffit   853.643     20.0     2407.6     +239.9      92%  narrow+full  ok

gauge   change µε  calculated µε  ratio  verdict
deck        -84.9          -94.0    90%  agrees
soffit     +239.9         +200.0   120%  high

Round 6: off again (752 ms)
gauge   pitch Hz  temp °C  strain µε  change µε  quality  sweep        status
deck     904.995     20.0     2706.0       +0.1      97%  narrow       ok
soffit   812.033     20.0     2178.6      +10.9      95%  narrow+full  ok

gauge   residual µε  peak µε  ratio  verdict
deck            0.0    -85.0     0%  recovered
soffit        +10.9   +239.9     5%  recovered

Checks: 7 passed, 1 failed, 0 unchecked
