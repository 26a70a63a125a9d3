month,party,opening,evaporated,inflow,to_environment,released,overflow_given,overflow_received,spilled,closing,borrowed,requested,shortage,outlet_shortage,stage,cut
2025-01,Town,20000,531,311,0,1400,0,0,0,18380,0,1400,0,0,0,0
2025-01,Farms,20000,531,517,0,8600,0,0,0,11386,0,9000,400,400,0,0
2025-01,Orchards,12000,319,207,0,2200,0,0,0,9688,0,2200,0,0,0,0
2025-02,Town,18380,453,136,0,1300,0,0,0,16763,0,1300,0,0,0,0
2025-02,Farms,11386,280,227,0,8000,0,0,0,3333,0,8000,0,0,0,0
2025-02,Orchards,9688,239,91,0,2000,0,0,0,7540,0,2000,0,0,0,0
2025-03,Town,16763,350,477,0,1100,0,0,0,15790,0,1100,0,0,0,0
2025-03,Farms,3333,69,796,0,4060,0,0,0,0,0,5000,940,0,0,0
2025-03,Orchards,7540,157,318,0,1400,0,0,0,6301,0,1400,0,0,0,0
2025-04,Town,15790,209,1160,0,900,0,0,0,15841,0,900,0,0,0,0
2025-04,Farms,0,0,1934,0,1500,0,0,0,434,0,1500,0,0,0,0
2025-04,Orchards,6301,83,774,0,600,0,0,0,6392,0,600,0,0,0,0
2025-05,Town,15841,117,2588,0,800,0,0,0,17512,0,800,0,0,0,0
2025-05,Farms,434,3,4313,0,0,0,0,0,4744,0,0,0,0,0,0
2025-05,Orchards,6392,48,1725,0,0,0,0,0,8069,0,0,0,0,0,0
2025-06,Town,17512,82,4786,0,700,0,0,0,21516,0,700,0,0,0,0
2025-06,Farms,4744,22,7976,0,0,0,0,0,12698,0,0,0,0,0,0
2025-06,Orchards,8069,38,3191,0,0,0,0,0,11222,0,0,0,0,0,0
2025-07,Town,21516,100,6946,0,700,0,0,0,27662,2662,700,0,0,0,0
2025-07,Farms,12698,59,11576,0,0,0,0,0,24215,0,0,0,0,0,0
2025-07,Orchards,11222,52,4631,0,0,0,0,0,15801,801,0,0,0,0,0
2025-08,Town,27662,167,7782,0,700,1577,0,1461,31539,6539,700,0,0,0,0
2025-08,Farms,24215,146,12970,0,500,0,4470,0,41009,0,500,0,0,0,0
2025-08,Orchards,15801,96,5188,0,0,2893,0,548,17452,2452,0,0,0,0,0
2025-09,Town,31539,265,8825,0,800,0,0,14299,25000,0,800,0,0,0,0
2025-09,Farms,41009,344,14708,0,2500,0,0,2873,50000,0,2500,0,0,0,0
2025-09,Orchards,17452,147,5883,0,500,0,0,7688,15000,0,500,0,0,0,0
2025-10,Town,25000,320,3232,0,1000,0,0,1736,25176,176,1000,0,0,0,0
2025-10,Farms,50000,641,5386,0,5000,0,0,0,49745,0,5000,0,0,0,0
2025-10,Orchards,15000,192,2154,0,1100,0,0,783,15079,79,1100,0,0,0,0
2025-11,Town,25176,423,1270,0,1200,0,0,0,24823,0,1200,0,0,0,0
2025-11,Farms,49745,836,2116,0,7500,0,0,0,43525,0,7500,0,0,0,0
2025-11,Orchards,15079,253,846,0,1700,0,0,0,13972,0,1700,0,0,0,0
2025-12,Town,24823,530,386,0,1400,0,0,0,23279,0,1400,0,0,0,0
2025-12,Farms,43525,930,643,0,8600,0,0,0,34638,0,9000,400,400,0,0
2025-12,Orchards,13972,299,257,0,2200,0,0,0,11730,0,2200,0,0,0,0
2026-01,Town,23279,557,0,0,1400,0,0,0,21322,0,1400,0,0,0,0
2026-01,Farms,34638,829,0,0,8600,0,0,0,25209,0,9000,400,400,0,0
2026-01,Orchards,11730,281,0,0,2200,0,0,0,9249,0,2200,0,0,0,0
2026-02,Town,21322,462,0,0,1300,0,0,0,19560,0,1300,0,0,0,0
2026-02,Farms,25209,546,0,0,8000,0,0,0,16663,0,8000,0,0,0,0
2026-02,Orchards,9249,200,0,0,2000,0,0,0,7049,0,2000,0,0,0,0
2026-03,Town,19560,374,0,0,1100,0,0,0,18086,0,1100,0,0,0,0
2026-03,Farms,16663,319,0,0,5000,0,0,0,11344,0,5000,0,0,0,0
2026-03,Orchards,7049,135,0,0,1400,0,0,0,5514,0,1400,0,0,0,0
2026-04,Town,18086,221,0,0,900,0,0,0,16965,0,900,0,0,0,0
2026-04,Farms,11344,139,0,0,1500,0,0,0,9705,0,1500,0,0,0,0
2026-04,Orchards,5514,68,0,0,600,0,0,0,4846,0,600,0,0,0,0
2026-05,Town,16965,120,0,0,800,0,0,0,16045,0,800,0,0,0,0
2026-05,Farms,9705,68,0,0,0,0,0,0,9637,0,0,0,0,0,0
2026-05,Orchards,4846,34,0,0,0,0,0,0,4812,0,0,0,0,0,0
2026-06,Town,16045,75,317,0,700,0,0,0,15587,0,700,0,0,0,0
2026-06,Farms,9637,45,529,0,0,0,0,0,10121,0,0,0,0,0,0
2026-06,Orchards,4812,23,211,0,0,0,0,0,5000,0,0,0,0,0,0
2026-07,Town,15587,80,675,0,700,0,0,0,15482,0,700,0,0,0,0
2026-07,Farms,10121,52,1124,0,0,0,0,0,11193,0,0,0,0,0,0
2026-07,Orchards,5000,25,450,0,0,0,0,0,5425,0,0,0,0,0,0
2026-08,Town,15482,118,337,0,700,0,0,0,15001,0,700,0,0,0,0
2026-08,Farms,11193,85,562,0,500,0,0,0,11170,0,500,0,0,0,0
2026-08,Orchards,5425,42,225,0,0,0,0,0,5608,0,0,0,0,0,0
2026-09,Town,15001,175,55,0,800,0,0,0,14081,0,800,0,0,0,0
2026-09,Farms,11170,130,92,0,2500,0,0,0,8632,0,2500,0,0,0,0
2026-09,Orchards,5608,65,37,0,500,0,0,0,5080,0,500,0,0,0,0
2026-10,Town,14081,256,0,0,1000,0,0,0,12825,0,1000,0,0,0,0
2026-10,Farms,8632,157,0,0,5000,0,0,0,3475,0,5000,0,0,0,0
2026-10,Orchards,5080,92,0,0,1100,0,0,0,3888,0,1100,0,0,0,0
2026-11,Town,12825,326,0,0,1200,0,0,0,11299,0,1200,0,0,0,0
2026-11,Farms,3475,89,0,0,3386,0,0,0,0,0,7500,4114,0,0,0
2026-11,Orchards,3888,99,0,0,1700,0,0,0,2089,0,1700,0,0,0,0
2026-12,Town,11299,390,0,0,1400,0,0,0,9509,0,1400,0,0,0,0
2026-12,Farms,0,0,0,0,0,0,0,0,0,0,9000,9000,0,0,0
2026-12,Orchards,2089,72,0,0,2017,0,0,0,0,0,2200,183,0,0,0
