Round 1, baseline: empty (288 ms)
gauge  pitch Hz  temp °C  strain µε  change µε  quality  sweep  status
deck          -     20.0          -          -        -  full   dead: only mains hum

Round 2: still empty (438 ms)
gauge  pitch Hz  temp °C  strain µε  change µε  quality  sweep  status
deck    904.983     20.0     2706.0        0.0      91%  full   late baseline

Round 3: trucks (155 ms)
gauge  pitch Hz  temp °C  strain µε  change µε  quality  sweep   status
deck    921.568     20.0     2806.0     +100.0      95%  narrow  ok

Round 4: off (156 ms)
gauge  pitch Hz  temp °C  strain µε  change µε  quality  sweep   status
deck    919.925     20.0     2796.0      +90.0      97%  narrow  ok

gauge  residual µε  peak µε  ratio  verdict
deck         +90.0   +100.0    90%  not recovered

Checks: 0 passed, 1 failed, 0 unchecked
