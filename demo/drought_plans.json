{
  "capacity": 100000,
  "reserve": { "capacity": 10000, "initial_storage": 10000 },
  "parties": [
    { "name": "Town", "capacity": 25000, "inflow_share": 30, "initial_storage": 20000,
      "borrow_limit": 8000, "outlet_limit": 1500,
      "drought_plan": { "essential_use": 600, "lift_margin": 2000, "stages": [
        { "below": 16000, "cut_percent": 25 },
        { "below": 12500, "cut_percent": 60 } ] } },
    { "name": "Farms", "capacity": 50000, "inflow_share": 50, "initial_storage": 20000,
      "drought_plan": { "lift_margin": 2000, "stages": [
        { "below": [18000, 10000, 4000, 1000, 0, 0, 0, 10000, 20000, 30000, 30000, 25000],
          "cut_percent": 40 },
        { "below": [9000, 5000, 2000, 500, 0, 0, 0, 5000, 10000, 15000, 15000, 12000],
          "cut_percent": 80 } ] } },
    { "name": "Orchards", "capacity": 15000, "inflow_share": 20, "initial_storage": 12000,
      "borrow_limit": 3000 }
  ],
  "curve": [
    { "volume": 0, "area": 0 },
    { "volume": 10000, "area": 250 },
    { "volume": 50000, "area": 700 },
    { "volume": 100000, "area": 1050 }
  ],
  "area_depth_per_volume": 100
}
