Round 1, baseline: empty (1167 ms)
gauge   pitch Hz  temp °C  strain µε  change µε  quality  sweep  status
deck     904.981     20.0     2705.9        0.0      94%  full   ok
soffit   809.991     20.0     2167.7        0.0      92%  full   ok
pier           -     20.0          -          -        -  full   dead: only mains hum

Round 2: trucks moving (1189 ms)
gauge   pitch Hz  temp °C  strain µε  change µε  quality  sweep        status
deck     884.711     20.0     2586.1     -119.8      94%  narrow       ok
soffit   837.519        -          -          -      89%  narrow+full  no temperature
pier     859.998     20.0     2443.6          -      93%  full         no baseline

Round 3: trucks parked (905 ms)
gauge   pitch Hz  temp °C  strain µε  change µε  quality  sweep        status
deck     916.600     20.0     2775.9      +70.0      85%  narrow+full  ok
soffit   826.637     20.0     2257.7      +90.0      96%  narrow       ok
pier     856.480     20.0     2423.7          -      96%  narrow       no baseline

gauge   change µε  calculated µε  ratio  verdict
deck        +70.0          +75.0    93%  agrees
soffit      +90.0         +100.0    90%  agrees
pier            -          -20.0      -  unchecked

Round 4: off (465 ms)
gauge   pitch Hz  temp °C  strain µε  change µε  quality  sweep   status
deck     901.146     20.0     2683.1      -22.8      96%  narrow  ok
soffit   810.000     20.0     2167.8       +0.1      96%  narrow  ok
pier     860.004     20.0     2443.7          -      97%  narrow  no baseline

gauge   residual µε  peak µε  ratio  verdict
deck          -22.8   -119.8    19%  recovered
soffit            -        -      -  unchecked
pier              -        -      -  unchecked

Round 5: an hour later (471 ms)
gauge   pitch Hz  temp °C  strain µε  change µε  quality  sweep   status
deck     901.982     20.0     2688.0      -17.9      97%  narrow  ok
soffit   809.996     20.0     2167.7        0.0      96%  narrow  ok
pier     860.005     20.0     2443.7          -      97%  narrow  no baseline

gauge   residual µε  peak µε  ratio  verdict
deck          -17.9   -119.8    15%  recovered
soffit            -        -      -  unchecked
pier              -        -      -  unchecked

Round 6: one truck (468 ms)
gauge   pitch Hz  temp °C  strain µε  change µε  quality  sweep   status
deck     896.931     20.0     2658.0      -47.9      97%  narrow  ok
soffit   817.440     20.0     2207.8      +40.1      96%  narrow  ok
pier     859.990     20.0     2443.6          -      96%  narrow  no baseline

Round 7: off again (466 ms)
gauge   pitch Hz  temp °C  strain µε  change µε  quality  sweep   status
deck     901.649     20.0     2686.1      -19.8      98%  narrow  ok
soffit   809.998     20.0     2167.7        0.0      97%  narrow  ok
pier     860.000     20.0     2443.6          -      97%  narrow  no baseline

gauge   residual µε  peak µε  ratio  verdict
deck           -1.9    -30.0     6%  recovered
soffit          0.0    +40.1     0%  recovered
pier              -        -      -  unchecked

Checks: 6 passed, 0 failed, 6 unchecked
