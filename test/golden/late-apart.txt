Round 1, baseline: first (863 ms)
gauge   pitch Hz  temp °C  strain µε  change µε  quality  sweep  status
deck           -      2.0          -          -        -  full   dead: only mains hum
soffit         -      2.0          -          -        -  full   dead: only mains hum
pier           -      2.0          -          -        -  full   dead: only mains hum

Round 2: second (1166 ms)
gauge   pitch Hz  temp °C  strain µε  change µε  quality  sweep  status
deck     910.123      6.0     2706.0        0.0      92%  full   late baseline
soffit   815.719        -          -          -      92%  full   no temperature
pier           -      6.0          -          -        -  full   dead: only mains hum

Round 3: third (598 ms)
gauge   pitch Hz  temp °C  strain µε  change µε  quality  sweep   status
deck     906.831     15.0     2706.0        0.0      97%  narrow  ok
soffit   812.051     15.0     2167.7        0.0      97%  narrow  late baseline
pier           -     15.0          -          -        -  full    dead: only mains hum

Round 4: noon (602 ms)
gauge   pitch Hz  temp °C  strain µε  change µε  quality  sweep   status
deck     900.940     31.0     2706.0        0.0      97%  narrow  ok
soffit   805.470     31.0     2167.8       +0.1      97%  narrow  ok
pier           -     31.0          -          -        -  full    dead: only mains hum

Round 5: truck (598 ms)
gauge   pitch Hz  temp °C  strain µε  change µε  quality  sweep   status
deck     894.470     28.0     2661.1      -44.9      97%  narrow  ok
soffit   821.574     28.0     2247.7      +80.0      96%  narrow  ok
pier           -     28.0          -          -        -  full    dead: only mains hum
