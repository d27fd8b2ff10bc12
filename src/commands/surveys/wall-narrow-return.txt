Feed, t/h  Returned, t/h  Residue, %  At the end
   120.00        2498.99       46.87  runs away
   108.00         985.01       46.05  load still growing
    97.20         441.27       44.51  load still growing
    87.48         252.31       42.88  return line overflows
    78.73         162.24       41.23  return line overflows
    70.85         111.23       39.58  return line overflows
    63.76          79.45       37.93  return line overflows
    57.38          58.37       36.29  return line overflows
    51.64          43.78       34.66  return line overflows
    46.47          33.36       33.04  return line overflows
    41.82          25.75       31.46  return line overflows
    37.63          20.08       29.90  return line overflows
    33.86          15.79       28.38  return line overflows
    30.47          12.52       26.90  return line overflows
    27.42           9.99       25.45  return line overflows
    24.67           8.02       24.05  return line overflows
    22.20           6.47       22.69  return line overflows
    19.98           5.25       21.39  return line overflows
    17.98           4.28       20.12  return line overflows
    16.18           3.51       18.91  return line overflows
    14.56           2.88       17.74  return line overflows
    13.10           2.38       16.61  steady, and on target
