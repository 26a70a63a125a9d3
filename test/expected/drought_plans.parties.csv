month,party,opening,evaporated,inflow,to_environment,released,overflow_given,overflow_received,spilled,closing,borrowed,requested,shortage,outlet_shortage,stage,cut
2025-01,Town,20000,531,311,0,1400,0,0,0,18380,0,1400,0,0,0,0
2025-01,Farms,20000,531,517,0,8600,0,0,0,11386,0,9000,400,400,0,0
2025-01,Orchards,12000,319,207,0,2200,0,0,0,9688,0,2200,0,0,0,0
2025-02,Town,18380,453,136,0,1300,0,0,0,16763,0,1300,0,0,0,0
2025-02,Farms,11386,280,227,0,8000,0,0,0,3333,0,8000,0,0,0,0
2025-02,Orchards,9688,239,91,0,2000,0,0,0,7540,0,2000,0,0,0,0
2025-03,Town,16763,350,477,0,1100,0,0,0,15790,0,1100,0,0,0,0
2025-03,Farms,3333,69,796,0,3000,0,0,0,1060,0,5000,0,0,1,2000
2025-03,Orchards,7540,157,318,0,1400,0,0,0,6301,0,1400,0,0,0,0
2025-04,Town,15790,207,1161,0,825,0,0,0,15919,0,900,0,0,1,75
2025-04,Farms,1060,14,1934,0,900,0,0,0,2080,0,1500,0,0,1,600
2025-04,Orchards,6301,82,774,0,600,0,0,0,6393,0,600,0,0,0,0
2025-05,Town,15919,117,2588,0,750,0,0,0,17640,0,800,0,0,1,50
2025-05,Farms,2080,15,4314,0,0,0,0,0,6379,0,0,0,0,0,0
2025-05,Orchards,6393,47,1725,0,0,0,0,0,8071,0,0,0,0,0,0
2025-06,Town,17640,82,4786,0,675,0,0,0,21669,0,700,0,0,1,25
2025-06,Farms,6379,30,7977,0,0,0,0,0,14326,0,0,0,0,0,0
2025-06,Orchards,8071,38,3191,0,0,0,0,0,11224,0,0,0,0,0,0
2025-07,Town,21669,100,6946,0,700,0,0,0,27815,2815,700,0,0,0,0
2025-07,Farms,14326,66,11577,0,0,0,0,0,25837,0,0,0,0,0,0
2025-07,Orchards,11224,51,4631,0,0,0,0,0,15804,804,0,0,0,0,0
2025-08,Town,27815,166,7782,0,700,1731,0,2749,30251,5251,700,0,0,0,0
2025-08,Farms,25837,155,12970,0,500,0,4628,0,42780,0,500,0,0,0,0
2025-08,Orchards,15804,95,5188,0,0,2897,0,1031,16969,1969,0,0,0,0,0
2025-09,Town,30251,254,8825,0,800,0,0,13022,25000,0,800,0,0,0,0
2025-09,Farms,42780,359,14708,0,2500,0,0,4629,50000,0,2500,0,0,0,0
2025-09,Orchards,16969,143,5883,0,500,0,0,7209,15000,0,500,0,0,0,0
2025-10,Town,25000,320,3232,0,1000,0,0,1736,25176,176,1000,0,0,0,0
2025-10,Farms,50000,641,5386,0,5000,0,0,0,49745,0,5000,0,0,0,0
2025-10,Orchards,15000,192,2154,0,1100,0,0,783,15079,79,1100,0,0,0,0
2025-11,Town,25176,423,1270,0,1200,0,0,0,24823,0,1200,0,0,0,0
2025-11,Farms,49745,836,2116,0,7500,0,0,0,43525,0,7500,0,0,0,0
2025-11,Orchards,15079,253,846,0,1700,0,0,0,13972,0,1700,0,0,0,0
2025-12,Town,24823,530,386,0,1400,0,0,0,23279,0,1400,0,0,0,0
2025-12,Farms,43525,930,643,0,8600,0,0,0,34638,0,9000,400,400,0,0
2025-12,Orchards,13972,299,257,0,2200,0,0,0,11730,0,2200,0,0,0,0
2026-01,Town,23279,557,0,0,1400,0,0,0,21322,0,1400,0,0,0,0
2026-01,Farms,34638,829,0,0,8600,0,0,0,25209,0,9000,400,400,0,0
2026-01,Orchards,11730,281,0,0,2200,0,0,0,9249,0,2200,0,0,0,0
2026-02,Town,21322,462,0,0,1300,0,0,0,19560,0,1300,0,0,0,0
2026-02,Farms,25209,546,0,0,8000,0,0,0,16663,0,8000,0,0,0,0
2026-02,Orchards,9249,200,0,0,2000,0,0,0,7049,0,2000,0,0,0,0
2026-03,Town,19560,374,0,0,1100,0,0,0,18086,0,1100,0,0,0,0
2026-03,Farms,16663,319,0,0,5000,0,0,0,11344,0,5000,0,0,0,0
2026-03,Orchards,7049,135,0,0,1400,0,0,0,5514,0,1400,0,0,0,0
2026-04,Town,18086,221,0,0,900,0,0,0,16965,0,900,0,0,0,0
2026-04,Farms,11344,139,0,0,1500,0,0,0,9705,0,1500,0,0,0,0
2026-04,Orchards,5514,68,0,0,600,0,0,0,4846,0,600,0,0,0,0
2026-05,Town,16965,120,0,0,800,0,0,0,16045,0,800,0,0,0,0
2026-05,Farms,9705,68,0,0,0,0,0,0,9637,0,0,0,0,0,0
2026-05,Orchards,4846,34,0,0,0,0,0,0,4812,0,0,0,0,0,0
2026-06,Town,16045,75,317,0,700,0,0,0,15587,0,700,0,0,0,0
2026-06,Farms,9637,45,529,0,0,0,0,0,10121,0,0,0,0,0,0
2026-06,Orchards,4812,23,211,0,0,0,0,0,5000,0,0,0,0,0,0
2026-07,Town,15587,80,675,0,675,0,0,0,15507,0,700,0,0,1,25
2026-07,Farms,10121,52,1124,0,0,0,0,0,11193,0,0,0,0,0,0
2026-07,Orchards,5000,25,450,0,0,0,0,0,5425,0,0,0,0,0,0
2026-08,Town,15507,118,337,0,675,0,0,0,15051,0,700,0,0,1,25
2026-08,Farms,11193,85,562,0,500,0,0,0,11170,0,500,0,0,0,0
2026-08,Orchards,5425,42,225,0,0,0,0,0,5608,0,0,0,0,0,0
2026-09,Town,15051,175,55,0,750,0,0,0,14181,0,800,0,0,1,50
2026-09,Farms,11170,130,92,0,1500,0,0,0,9632,0,2500,0,0,1,1000
2026-09,Orchards,5608,65,37,0,500,0,0,0,5080,0,500,0,0,0,0
2026-10,Town,14181,256,0,0,900,0,0,0,13025,0,1000,0,0,1,100
2026-10,Farms,9632,174,0,0,1000,0,0,0,8458,0,5000,0,0,2,4000
2026-10,Orchards,5080,92,0,0,1100,0,0,0,3888,0,1100,0,0,0,0
2026-11,Town,13025,317,0,0,1050,0,0,0,11658,0,1200,0,0,1,150
2026-11,Farms,8458,206,0,0,1500,0,0,0,6752,0,7500,0,0,2,6000
2026-11,Orchards,3888,94,0,0,1700,0,0,0,2094,0,1700,0,0,0,0
2026-12,Town,11658,368,0,0,920,0,0,0,10370,0,1400,0,0,2,480
2026-12,Farms,6752,213,0,0,1800,0,0,0,4739,0,9000,0,0,2,7200
2026-12,Orchards,2094,66,0,0,2028,0,0,0,0,0,2200,172,0,0,0
