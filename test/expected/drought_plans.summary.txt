24 months, 2025-01 to 2026-12

                          Town  Farms  Orchards  Reserve   Total
Opening storage          20000  20000     12000    10000   62000
+ inflow                 39284  65472     26188    24756  155700
+ overflow received          0   4628         0        0    4628
- overflow given          1731      0      2897        0    4628
- evaporation             6656   6732      3040     3441   19869
- environmental release      0      0         0    23400   23400
- releases               23020  74000     23228        0  120248
- spills                 17507   4629      9023        0   31159
Closing storage          10370   4739         0     7915   23024
  in borrowed space          0      0         0        0       0
Shortage                     0   1200       172        0    1372
  due to outlet limits       0   1200         0        0    1200
Months short                 0      3         1
Cut by drought plan        980  20800         0        0   21780
Months in stage 1            8      3         0
Months in stage 2            1      3         0
Times restricted             2      2         0
Longest restriction          6      4         0
Lowest storage           10370   1060         0

The environment received 23400, and was never short.
