Round 1, baseline: empty (439 ms)
gauge  pitch Hz  temp °C  strain µε  change µε  quality  sweep  status
deck    904.981        -          -          -      94%  full   no temperature

Round 2: truck (155 ms)
gauge  pitch Hz  temp °C  strain µε  change µε  quality  sweep   status
deck    921.570     20.0     2806.1          -      95%  narrow  no baseline

gauge  change µε  calculated µε  ratio  verdict
deck           -         +100.0      -  unchecked

Round 3: off (154 ms)
gauge  pitch Hz  temp °C  strain µε  change µε  quality  sweep   status
deck    905.012     20.0     2706.1          -      95%  narrow  no baseline

gauge  residual µε  peak µε  ratio  verdict
deck             -        -      -  unchecked

Round 4: settled (155 ms)
gauge  pitch Hz  temp °C  strain µε  change µε  quality  sweep   status
deck    904.997     20.0     2706.0        0.0      97%  narrow  late baseline

gauge  residual µε  peak µε  ratio  verdict
deck             -        -      -  unchecked

Round 5: truck again (155 ms)
gauge  pitch Hz  temp °C  strain µε  change µε  quality  sweep   status
deck    921.574     20.0     2806.1     +100.1      96%  narrow  ok

gauge  change µε  calculated µε  ratio  verdict
deck      +100.1         +100.0   100%  agrees

Round 6: off again (156 ms)
gauge  pitch Hz  temp °C  strain µε  change µε  quality  sweep   status
deck    906.664     20.0     2716.0      +10.0      97%  narrow  ok

gauge  residual µε  peak µε  ratio  verdict
deck         +10.0   +100.1    10%  recovered

Checks: 2 passed, 0 failed, 3 unchecked
