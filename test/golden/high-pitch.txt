Round 1, baseline: e (492 ms)
gauge  pitch Hz  temp °C  strain µε  change µε  quality  sweep  status
a      5899.927     20.0   115009.4        0.0      87%  full   ok

Round 2: l (155 ms)
gauge  pitch Hz  temp °C  strain µε  change µε  quality  sweep   status
a      5899.993     20.0   115012.0       +2.6      95%  narrow  ok

Round 3: r (156 ms)
gauge  pitch Hz  temp °C  strain µε  change µε  quality  sweep   status
a      5900.001     20.0   115012.3       +2.9      93%  narrow  ok

gauge  residual µε  peak µε  ratio  verdict
a             +2.9     +2.6   112%  not recovered

Checks: 0 passed, 1 failed, 0 unchecked
