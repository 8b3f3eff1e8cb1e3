Round 1, baseline: first (727 ms)
gauge   pitch Hz  temp °C  strain µε  change µε  quality  sweep  status
deck     904.981     20.0     2705.9        0.0      94%  full   ok
soffit         -     20.0          -          -        -  full   dead: only mains hum

Round 2: second (1170 ms)
gauge   pitch Hz  temp °C  strain µε  change µε  quality  sweep        status
deck           -     20.0          -          -        -  narrow+full  dead: only mains hum
soffit   809.984     20.0     2167.7        0.0      94%  full         late baseline

Round 3: third (310 ms)
gauge   pitch Hz  temp °C  strain µε  change µε  quality  sweep   status
deck     904.996     20.0     2706.0       +0.1      97%  narrow  ok
soffit   810.005     20.0     2167.8       +0.1      97%  narrow  ok

Round 4: one truck (891 ms)
gauge   pitch Hz  temp °C  strain µε  change µε  quality  sweep        status
deck     899.970     20.0     2676.1      -29.8      97%  narrow       ok
soffit         -     20.0          -          -        -  narrow+full  dead: only mains hum

Round 5: two trucks (313 ms)
gauge   pitch Hz  temp °C  strain µε  change µε  quality  sweep   status
deck     894.907     20.0     2646.0      -59.9      97%  narrow  ok
soffit   828.463     20.0     2267.7     +100.0      95%  narrow  ok

Round 6: afterwards (310 ms)
gauge   pitch Hz  temp °C  strain µε  change µε  quality  sweep   status
deck     904.992     20.0     2706.0       +0.1      97%  narrow  ok
soffit   811.487     20.0     2175.7       +8.0      96%  narrow  ok
