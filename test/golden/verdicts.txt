Round 1, baseline: empty (3515 ms)
gauge  pitch Hz  temp °C  strain µε  change µε  quality  sweep  status
a       904.981     20.0     2705.9        0.0      94%  full   ok
b       809.991     20.0     2167.7        0.0      92%  full   ok
c       859.997     20.0     2443.6        0.0      93%  full   ok
d       779.989     20.0     2010.1        0.0      93%  full   ok
e       939.990     20.0     2919.4        0.0      95%  full   ok
f       699.973     20.0     1618.8        0.0      94%  full   ok
g       829.985     20.0     2276.0        0.0      93%  full   ok
h       879.986     20.0     2558.5        0.0      93%  full   ok

Round 2: loaded (1244 ms)
gauge  pitch Hz  temp °C  strain µε  change µε  quality  sweep   status
a       923.507     20.0     2817.9     +112.0      96%  narrow  ok
b       788.753     20.0     2055.5     -112.2      94%  narrow  ok
c       849.729     20.0     2385.6      -58.0      97%  narrow  ok
d       791.151     20.0     2068.0      +57.9      97%  narrow  ok
e       933.541     20.0     2879.4      -40.0      97%  narrow  ok
f       700.220     20.0     1620.0       +1.2      97%  narrow  ok
g       829.722     20.0     2274.6       -1.4      97%  narrow  ok
h       878.441     20.0     2549.6       -8.9      97%  narrow  ok

gauge  change µε  calculated µε  ratio  verdict
a         +112.0         +100.0   112%  agrees
b         -112.2         -100.0   112%  high
c          -58.0         -100.0    58%  agrees
d          +57.9         +100.0    58%  low
e          -40.0         +100.0   -40%  reversed
f           +1.2         -300.0     0%  low
g           -1.4            0.0      -  agrees
h           -8.9            0.0      -  high

Checks: 3 passed, 5 failed, 0 unchecked
