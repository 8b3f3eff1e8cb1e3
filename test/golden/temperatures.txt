Round 1, baseline: mild (884 ms)
gauge  pitch Hz  temp °C  strain µε  change µε  quality  sweep  status
deck    904.981     20.0     2705.9        0.0      94%  full   ok
rebar  2699.970     20.0     2850.3        0.0      91%  full   ok

Round 2: coldest (310 ms)
gauge  pitch Hz  temp °C  strain µε  change µε  quality  sweep   status
deck    926.810    -40.0     2706.1       +0.2      96%  narrow  ok
rebar  2657.025    -40.0     2850.4       +0.1      96%  narrow  ok

Round 3: hottest (1197 ms)
gauge  pitch Hz  temp °C  strain µε  change µε  quality  sweep        status
deck    880.758     85.0     2706.0       +0.1      94%  narrow+full  ok
rebar  2745.774     85.0     2850.4       +0.1      88%  narrow+full  ok

Round 4: hot and loaded (309 ms)
gauge  pitch Hz  temp °C  strain µε  change µε  quality  sweep   status
deck    870.397     85.0     2646.1      -59.8      96%  narrow  ok
rebar  2796.549     85.0     2960.4     +110.1      94%  narrow  ok
