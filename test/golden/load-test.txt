Round 1, baseline: empty (877 ms)
gauge   pitch Hz  temp °C  strain µε  change µε  quality  sweep  status
deck     907.924     12.0     2706.0        0.0      93%  full   ok
soffit   813.262     12.0     2167.6        0.0      92%  full   ok

Round 2: two trucks (310 ms)
gauge   pitch Hz  temp °C  strain µε  change µε  quality  sweep   status
deck     900.170     14.0     2664.1      -41.9      97%  narrow  ok
soffit   829.598     14.0     2260.7      +93.1      96%  narrow  ok

gauge   change µε  calculated µε  ratio  verdict
deck        -41.9          -47.3    89%  agrees
soffit      +93.1         +100.0    93%  agrees

Round 3: four trucks (310 ms)
gauge   pitch Hz  temp °C  strain µε  change µε  quality  sweep   status
deck     891.794     17.0     2621.1      -84.9      96%  narrow  ok
soffit   845.576     17.0     2355.8     +188.2      95%  narrow  ok

gauge   change µε  calculated µε  ratio  verdict
soffit     +188.2         +200.0    94%  agrees

Round 4: trucks off (749 ms)
gauge   pitch Hz  temp °C  strain µε  change µε  quality  sweep        status
deck     905.353     19.0     2706.0        0.0      97%  narrow       ok
soffit   812.448     19.0     2178.7      +11.1      95%  narrow+full  ok

gauge   residual µε  peak µε  ratio  verdict
deck            0.0    -84.9     0%  recovered
soffit        +11.1   +188.2     6%  recovered

Checks: 5 passed, 0 failed, 0 unchecked
