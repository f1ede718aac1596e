# A design curve of the usual shape: a ramp, a plateau of 0.8 g, and then 0.48 g over the period.
# period_s  psa_g
0.05  0.52
0.08  0.64
0.12  0.8
0.2   0.8
0.3   0.8
0.45  0.8
0.6   0.8
0.8   0.6
1     0.48
1.5   0.32
2     0.24
3     0.16
