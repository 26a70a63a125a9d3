month,opening,evaporated,inflow,to_environment,released,spilled,closing,reserve,environmental_shortage
2025-01,62000,1646,2100,800,12200,0,49454,10000,0
2025-02,49454,1218,1500,800,11300,0,37636,10000,0
2025-03,37636,785,2600,800,6560,0,32091,10000,0
2025-04,32091,424,4800,800,3000,0,32667,10000,0
2025-05,32667,242,9500,800,800,0,40325,10000,0
2025-06,40325,189,16800,800,700,0,55436,10000,0
2025-07,55436,258,24000,800,700,0,77678,10000,0
2025-08,77678,469,27500,1500,1200,2009,100000,10000,0
2025-09,100000,840,31000,1500,3800,24860,100000,10000,0
2025-10,100000,1281,12400,1500,7100,2519,100000,10000,0
2025-11,100000,1680,5200,800,10400,0,92320,10000,0
2025-12,92320,1973,2300,800,12200,0,79647,10000,0
2026-01,79647,1906,900,800,12200,0,65641,9861,0
2026-02,65641,1421,400,800,11300,0,52520,9248,0
2026-03,52520,1005,500,800,7500,0,43715,8771,0
2026-04,43715,535,900,800,3000,0,40280,8764,0
2026-05,40280,284,1600,800,800,0,39996,9502,0
2026-06,39996,188,2400,800,700,0,40708,10000,0
2026-07,40708,208,3100,800,700,0,42100,10000,0
2026-08,42100,321,2700,1500,1200,0,41779,10000,0
2026-09,41779,486,1800,1500,3800,0,37793,10000,0
2026-10,37793,686,1000,1500,7100,0,29507,9319,0
2026-11,29507,751,500,800,6286,0,22170,8782,0
2026-12,22170,766,200,800,3417,0,17387,7878,0
