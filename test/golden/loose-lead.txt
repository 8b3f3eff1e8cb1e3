Round 1, baseline: morning (877 ms)
gauge   pitch Hz  temp °C  strain µε  change µε  quality  sweep  status
deck     907.924     12.0     2706.0        0.0      93%  full   ok
soffit   813.262        -          -          -      92%  full   no temperature

Round 2: lead refitted (310 ms)
gauge   pitch Hz  temp °C  strain µε  change µε  quality  sweep   status
deck     907.567     13.0     2706.0        0.0      97%  narrow  ok
soffit   812.871     13.0     2167.7          -      97%  narrow  no baseline

Round 3: crowd (311 ms)
gauge   pitch Hz  temp °C  strain µε  change µε  quality  sweep   status
deck     895.094     19.5     2646.0      -60.0      96%  narrow  ok
soffit   830.482     19.5     2277.7          -      95%  narrow  no baseline
