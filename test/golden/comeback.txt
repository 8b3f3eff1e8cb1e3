Round 1, baseline: empty (438 ms)
gauge  pitch Hz  temp °C  strain µε  change µε  quality  sweep  status
deck    799.976     20.0     2114.4        0.0      94%  full   ok

Round 2: jacked (594 ms)
gauge  pitch Hz  temp °C  strain µε  change µε  quality  sweep        status
deck    955.182     20.0     3014.5     +900.1      94%  narrow+full  ok

Round 3: lead off (731 ms)
gauge  pitch Hz  temp °C  strain µε  change µε  quality  sweep        status
deck          -     20.0          -          -        -  narrow+full  dead: only mains hum

Round 4: lead on (155 ms)
gauge  pitch Hz  temp °C  strain µε  change µε  quality  sweep   status
deck    955.179     20.0     3014.5     +900.1      97%  narrow  ok
