Round 1, baseline: empty (877 ms)
gauge   pitch Hz  temp °C  strain µε  change µε  quality  sweep  status
deck     915.295     12.0     2750.4        0.0      92%  full   ok
soffit   809.982     12.0     2150.1        0.0      94%  full   ok

Round 2: crowd (749 ms)
gauge   pitch Hz  temp °C  strain µε  change µε  quality  sweep        status
deck     902.568     19.5     2690.4      -60.0      97%  narrow       ok
soffit   845.344     19.5     2360.0     +209.9      93%  narrow+full  ok
