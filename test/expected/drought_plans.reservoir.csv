month,opening,evaporated,inflow,to_environment,released,spilled,closing,reserve,environmental_shortage
2025-01,62000,1646,2100,800,12200,0,49454,10000,0
2025-02,49454,1218,1500,800,11300,0,37636,10000,0
2025-03,37636,785,2600,800,5500,0,33151,10000,0
2025-04,33151,434,4800,800,2325,0,34392,10000,0
2025-05,34392,252,9500,800,750,0,42090,10000,0
2025-06,42090,196,16800,800,675,0,57219,10000,0
2025-07,57219,263,24000,800,700,0,79456,10000,0
2025-08,79456,476,27500,1500,1200,3780,100000,10000,0
2025-09,100000,840,31000,1500,3800,24860,100000,10000,0
2025-10,100000,1281,12400,1500,7100,2519,100000,10000,0
2025-11,100000,1680,5200,800,10400,0,92320,10000,0
2025-12,92320,1973,2300,800,12200,0,79647,10000,0
2026-01,79647,1906,900,800,12200,0,65641,9861,0
2026-02,65641,1421,400,800,11300,0,52520,9248,0
2026-03,52520,1005,500,800,7500,0,43715,8771,0
2026-04,43715,535,900,800,3000,0,40280,8764,0
2026-05,40280,284,1600,800,800,0,39996,9502,0
2026-06,39996,188,2400,800,700,0,40708,10000,0
2026-07,40708,208,3100,800,675,0,42125,10000,0
2026-08,42125,321,2700,1500,1175,0,41829,10000,0
2026-09,41829,486,1800,1500,2750,0,38893,10000,0
2026-10,38893,702,1000,1500,3000,0,34691,9320,0
2026-11,34691,844,500,800,4250,0,29297,8793,0
2026-12,29297,925,200,800,4748,0,23024,7915,0
