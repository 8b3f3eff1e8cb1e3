Round 1, baseline: empty (1317 ms)
gauge   pitch Hz  temp °C  strain µε  change µε  quality  sweep  status
deck     909.399      8.0     2706.0        0.0      93%  full   ok
soffit   814.921      8.0     2167.8        0.0      91%  full   ok
pier     864.617      8.0     2443.5        0.0      92%  full   ok

Round 2: loaded (465 ms)
gauge   pitch Hz  temp °C  strain µε  change µε  quality  sweep   status
deck     890.670     20.0     2621.0      -85.0      97%  narrow  ok
soffit   828.657     20.0     2268.8     +101.0      96%  narrow  ok
pier     856.651     20.0     2424.6      -18.9      97%  narrow  ok

gauge   change µε  calculated µε  ratio  verdict
deck        -85.0         -100.0    85%  low
soffit     +101.0         +100.0   101%  high
pier        -18.9          -20.0    95%  agrees

Round 3: off (1042 ms)
gauge   pitch Hz  temp °C  strain µε  change µε  quality  sweep        status
deck     901.631     25.0     2696.9       -9.1      97%  narrow       ok
soffit   810.740     25.0     2182.7      +14.9      97%  narrow       ok
pier           -     25.0          -          -        -  narrow+full  dead: only mains hum

gauge   residual µε  peak µε  ratio  verdict
deck           -9.1    -85.0    11%  not recovered
soffit        +14.9   +101.0    15%  not recovered
pier              -        -      -  unchecked

Round 4: loaded again (468 ms)
gauge   pitch Hz  temp °C  strain µε  change µε  quality  sweep   status
deck     898.282     20.0     2666.0      -40.0      97%  narrow  ok
soffit   819.285     20.0     2217.7      +49.9      96%  narrow  ok
pier     858.232     20.0     2433.6       -9.9      97%  narrow  ok

Round 5: off again (465 ms)
gauge   pitch Hz  temp °C  strain µε  change µε  quality  sweep   status
deck     905.000     20.0     2706.1       +0.1      96%  narrow  ok
soffit   812.975     20.0     2183.7      +15.9      96%  narrow  ok
pier     859.997     20.0     2443.6       +0.1      97%  narrow  ok

gauge   residual µε  peak µε  ratio  verdict
deck           +9.2    -30.9   -30%  not recovered
soffit         +1.0    +35.0     3%  recovered
pier              -        -      -  unchecked

Checks: 2 passed, 5 failed, 2 unchecked
