Round 1, baseline: empty (835 ms)
gauge   pitch Hz  temp °C  strain µε  change µε  quality  sweep  status
deck     915.310     12.0     2750.5        0.0      91%  full   ok
soffit   809.976     12.0     2150.0        0.0      90%  full   ok

Round 2: crowd (729 ms)
gauge   pitch Hz  temp °C  strain µε  change µε  quality  sweep        status
deck     902.575     19.5     2690.5      -60.0      95%  narrow       ok
soffit   845.384     19.5     2360.2     +210.2      89%  narrow+full  ok
