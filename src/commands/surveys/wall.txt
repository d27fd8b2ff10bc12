Feed, t/h  Returned, t/h  Residue, %  At the end
   120.00        2012.38       46.68  runs away
   108.00         929.11       45.94  load still growing
    97.20         440.69       44.51  load still growing
    87.48         252.31       42.88  return line overflows
    78.73         162.24       41.23  return line overflows
    70.85         111.23       39.58  return line overflows
    63.76          79.45       37.93  return line overflows
    57.38          58.37       36.29  return line overflows
    51.64          43.78       34.66  return line overflows
    46.47          33.36       33.04  return line overflows
    41.82          25.75       31.46  return line overflows
    37.63          20.08       29.90  return line overflows
    33.86          15.79       28.38  return line overflows
    30.47          12.52       26.90  product too coarse
    27.42           9.99       25.45  steady, and on target
