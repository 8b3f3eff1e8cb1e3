Round 1, baseline: empty (3052 ms)
gauge     pitch Hz  temp °C  strain µε  change µε  quality  sweep  status
cut              -     20.0          -          -        -  full   dead: no signal
humming          -     20.0          -          -        -  full   dead: only mains hum
slack            -     20.0          -          -        -  full   dead: pitch below range
tight            -     20.0          -          -        -  full   dead: pitch above range
overtone         -     20.0          -          -        -  full   dead: ringing on an overtone
drowned          -     20.0          -          -        -  full   dead: inconsistent periods
flooded          -     20.0          -          -        -  full   dead: too many crossings
damped           -     20.0          -          -        -  full   dead: note too short
