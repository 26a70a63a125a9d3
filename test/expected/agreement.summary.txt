24 months, 2025-01 to 2026-12

                          Town  Farms  Orchards  Reserve   Total
Opening storage          20000  20000     12000    10000   62000
+ inflow                 39283  65469     26188    24760  155700
+ overflow received          0   4470         0        0    4470
- overflow given          1577      0      2893        0    4470
- evaporation             6701   6320      3059     3482   19562
- environmental release      0      0         0    23400   23400
- releases               24000  80746     23217        0  127963
- spills                 17496   2873      9019        0   29388
Closing storage           9509      0         0     7878   17387
  in borrowed space          0      0         0        0       0
Shortage                     0  15254       183        0   15437
  due to outlet limits       0   1200         0        0    1200
Months short                 0      6         1

The environment received 23400, and was never short.
