Round 1, baseline: empty (1318 ms)
gauge   pitch Hz  temp °C  strain µε  change µε  quality  sweep  status
deck     904.981     20.0     2705.9        0.0      94%  full   ok
soffit   809.991        -          -          -      92%  full   no temperature
pier     699.983        -          -          -      92%  full   no temperature

Round 2: still empty (466 ms)
gauge   pitch Hz  temp °C  strain µε  change µε  quality  sweep   status
deck     904.993     20.0     2706.0       +0.1      96%  narrow  ok
soffit   809.996     20.0     2167.7        0.0      97%  narrow  late baseline
pier     700.006     20.0     1619.0        0.0      96%  narrow  late baseline

gauge   change µε  calculated µε  ratio  verdict
deck         +0.1            0.0      -  agrees
soffit          -            0.0      -  unchecked
pier            -          +30.0      -  unchecked

Round 3: trucks (468 ms)
gauge   pitch Hz  temp °C  strain µε  change µε  quality  sweep   status
deck     905.002     20.0     2706.1       +0.2      96%  narrow  ok
soffit   827.197     20.0     2260.8      +93.1      96%  narrow  ok
pier     700.004     20.0     1619.0        0.0      97%  narrow  ok

gauge   change µε  calculated µε  ratio  verdict
soffit      +93.1         +100.0    93%  agrees
pier          0.0            0.0      -  agrees

Checks: 3 passed, 0 failed, 2 unchecked
