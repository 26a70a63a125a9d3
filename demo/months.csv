month,inflow,evaporation_depth,outlet_limit,environmental_request,request:Town,request:Farms,request:Orchards
2025-01,2100,210,13000,800,1400,9000,2200
2025-02,1500,175.5,13000,800,1300,8000,2000
2025-03,2600,140,13000,800,1100,5000,1400
2025-04,4800,85,13000,800,900,1500,600
2025-05,9500,48,13000,800,800,0,0
2025-06,16800,32,13000,800,700,0,0
2025-07,24000,35,13000,800,700,0,0
2025-08,27500,52.5,13000,1500,700,500,0
2025-09,31000,80,13000,1500,800,2500,500
2025-10,12400,122,13000,1500,1000,5000,1100
2025-11,5200,160,13000,800,1200,7500,1700
2025-12,2300,198,13000,800,1400,9000,2200
2026-01,900,210,13000,800,1400,9000,2200
2026-02,400,175.5,13000,800,1300,8000,2000
2026-03,500,140,13000,800,1100,5000,1400
2026-04,900,85,13000,800,900,1500,600
2026-05,1600,48,13000,800,800,0,0
2026-06,2400,32,13000,800,700,0,0
2026-07,3100,35,13000,800,700,0,0
2026-08,2700,52.5,13000,1500,700,500,0
2026-09,1800,80,13000,1500,800,2500,500
2026-10,1000,122,13000,1500,1000,5000,1100
2026-11,500,160,13000,800,1200,7500,1700
2026-12,200,198,13000,800,1400,9000,2200
