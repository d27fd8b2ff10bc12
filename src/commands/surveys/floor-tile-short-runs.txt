Feed, t/h  Returned, t/h  Residue, %  At the end
    61.94         456.56       53.34  runs away
    55.74         304.02       52.51  load still growing
    50.16         195.70       51.24  load still growing
    45.14         125.64       49.56  load still growing
    40.62          83.08       47.65  load still growing
    36.55          57.26       45.69  load still growing
    32.89          40.93       43.76  load still growing
    29.60          30.08       41.87  load still growing
    26.64          22.57       40.02  return line overflows
    23.97          17.19       38.21  return line overflows
    21.57          13.27       36.43  product too coarse
    19.41          10.35       34.69  product too coarse
    17.46           8.13       32.97  product too coarse
    15.71           6.45       31.29  product too coarse
    14.13           5.14       29.63  product too coarse
    12.71           4.12       28.02  product too coarse
    11.43           3.32       26.43  product too coarse
    10.28           2.69       24.88  steady, and on target
