Feed, t/h  Returned, t/h  Residue, %  At the end
    61.94        1329.81       36.04  runs away
    55.74         511.24       34.84  load still growing
    50.16         227.54       32.97  load still growing
    45.14         130.08       31.16  return line overflows
    40.62          83.62       29.46  return line overflows
    36.55          57.32       27.86  return line overflows
    32.89          40.93       26.33  return line overflows
    29.60          30.08       24.87  return line overflows
    26.64          22.57       23.47  return line overflows
    23.97          17.19       22.12  return line overflows
    21.57          13.27       20.82  product too coarse
    19.41          10.35       19.57  product too coarse
    17.46           8.13       18.35  product too coarse
    15.71           6.45       17.19  product too coarse
    14.13           5.14       16.07  product too coarse
    12.71           4.12       14.99  product too coarse
    11.43           3.32       13.96  product too coarse
    10.28           2.69       12.97  product too coarse
     9.25           2.20       12.03  product too coarse
     8.32           1.80       11.14  product too coarse
     7.48           1.48       10.29  product too coarse
     6.73           1.22        9.49  product too coarse
     6.05           1.01        8.73  product too coarse
     5.44           0.84        8.02  steady, and on target
