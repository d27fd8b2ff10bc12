Feed, t/h  Returned, t/h  Residue, %  At the end
   120.00        2012.38       46.70  runs away
   108.00         929.11       45.99  load still growing
    97.20         440.69       44.59  load still growing
    87.48         252.31       43.01  return line overflows
    78.73         162.24       41.43  return line overflows
    70.85         111.23       39.84  return line overflows
    63.76          79.45       38.25  return line overflows
    57.38          58.37       36.69  return line overflows
    51.64          43.78       35.14  return line overflows
    46.47          33.36       33.63  return line overflows
    41.82          25.75       32.15  return line overflows
    37.63          20.08       30.71  return line overflows
    33.86          15.79       29.31  return line overflows
    30.47          12.52       27.97  product too coarse
    27.42           9.99       26.67  product too coarse
    24.67           8.02       25.44  product too coarse
    22.20           6.47       24.26  product too coarse
    19.98           5.25       23.14  product too coarse
    17.98           4.28       22.07  product too coarse
    16.18           3.51       21.07  product too coarse
    14.56           2.88       20.12  product too coarse
    13.10           2.38       19.23  product too coarse
    11.79           1.97       18.40  product too coarse
    10.61           1.64       17.62  product too coarse
     9.54           1.37       16.89  product too coarse
     8.58           1.15       16.21  product too coarse
     7.72           0.97       15.58  product too coarse
     6.94           0.81       14.99  product too coarse
     6.24           0.69       14.45  product too coarse
     5.61           0.58       13.95  product too coarse
     5.04           0.50       13.49  product too coarse
     4.53           0.43       13.06  product too coarse
     4.07           0.36       12.67  product too coarse
     3.66           0.31       12.32  product too coarse
     3.29           0.27       11.99  product too coarse
     2.96           0.23       11.70  product too coarse
     2.66           0.20       11.43  product too coarse
     2.39           0.18       11.18  product too coarse
     2.15           0.15       10.95  product too coarse
     1.93           0.13       10.75  product too coarse
     1.73           0.12       10.56  product too coarse
     1.55           0.10       10.38  product too coarse
     1.39           0.09       10.23  product too coarse
     1.25           0.08       10.09  product too coarse
     1.12           0.07        9.96  product too coarse
     1.00           0.06        9.84  product too coarse
     0.90           0.05        9.74  product too coarse
     0.81           0.05        9.65  product too coarse
     0.72           0.04        9.56  product too coarse
     0.64           0.04        9.48  product too coarse
     0.57           0.03        9.41  not yet settled
     0.51           0.03        9.35  not yet settled
     0.45           0.03        9.28  not yet settled
     0.40           0.02        9.23  not yet settled
     0.36           0.02        9.19  not yet settled
     0.32           0.02        9.15  not yet settled
     0.28           0.02        9.10  not yet settled
     0.25           0.01        9.07  not yet settled
     0.22           0.01        9.04  not yet settled
     0.19           0.01        9.01  not yet settled
     0.17           0.01        8.98  not yet settled
     0.15           0.01        8.96  not yet settled
     0.13           0.01        8.94  load still growing
     0.11           0.01        8.92  load still growing
     0.09           0.00           -  mill still filling
