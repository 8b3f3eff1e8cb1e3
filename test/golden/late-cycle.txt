Round 1, baseline: empty (1758 ms)
gauge   pitch Hz  temp °C  strain µε  change µε  quality  sweep  status
deck     904.981        -          -          -      94%  full   no temperature
soffit   809.991        -          -          -      92%  full   no temperature
pier     699.983        -          -          -      92%  full   no temperature
web      999.982        -          -          -      94%  full   no temperature

Round 2: north span (621 ms)
gauge   pitch Hz  temp °C  strain µε  change µε  quality  sweep   status
deck     904.987        -          -          -      97%  narrow  no temperature
soffit   821.129     20.0     2227.7          -      97%  narrow  no baseline
pier     700.008        -          -          -      96%  narrow  no temperature
web      999.999     20.0     3304.0        0.0      97%  narrow  late baseline

Round 3: between (624 ms)
gauge   pitch Hz  temp °C  strain µε  change µε  quality  sweep   status
deck     904.988     20.0     2706.0        0.0      97%  narrow  late baseline
soffit   810.000     20.0     2167.8        0.0      97%  narrow  late baseline
pier     700.000        -          -          -      97%  narrow  no temperature
web     1000.001     20.0     3304.0        0.0      97%  narrow  ok

Round 4: south span (630 ms)
gauge   pitch Hz  temp °C  strain µε  change µε  quality  sweep   status
deck     891.511     20.0     2626.0      -80.0      96%  narrow  ok
soffit   817.439     20.0     2207.8      +40.0      96%  narrow  ok
pier     700.001        -          -          -      97%  narrow  no temperature
web     1007.535        -          -          -      97%  narrow  no temperature

Round 5: both spans (624 ms)
gauge   pitch Hz  temp °C  strain µε  change µε  quality  sweep   status
deck     888.112     20.0     2606.0     -100.0      97%  narrow  ok
soffit   826.639     20.0     2257.7      +89.9      97%  narrow  ok
pier     699.995     20.0     1618.9        0.0      97%  narrow  late baseline
web     1010.530     20.0     3373.9      +69.9      97%  narrow  ok

Round 6: off (620 ms)
gauge   pitch Hz  temp °C  strain µε  change µε  quality  sweep   status
deck     903.326     20.0     2696.1       -9.9      96%  narrow  ok
soffit   810.008     20.0     2167.8        0.0      95%  narrow  ok
pier     700.000     20.0     1619.0       +0.1      97%  narrow  ok
web     1000.000     20.0     3304.0        0.0      97%  narrow  ok

gauge   residual µε  peak µε  ratio  verdict
deck           -9.9   -100.0    10%  recovered
soffit            -        -      -  unchecked
pier              -        -      -  unchecked
web               -        -      -  unchecked

Checks: 1 passed, 0 failed, 3 unchecked
