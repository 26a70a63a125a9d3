{
  "capacity": 100000,
  "reserve": { "capacity": 10000, "initial_storage": 10000 },
  "parties": [
    { "name": "Town", "capacity": 25000, "inflow_share": 30, "initial_storage": 20000,
      "borrow_limit": 8000, "outlet_limit": 1500 },
    { "name": "Farms", "capacity": 50000, "inflow_share": 50, "initial_storage": 20000 },
    { "name": "Orchards", "capacity": 15000, "inflow_share": 20, "initial_storage": 12000,
      "borrow_limit": 3000 }
  ],
  "curve": [
    { "volume": 0, "area": 0 },
    { "volume": 10000, "area": 250 },
    { "volume": 50000, "area": 700 },
    { "volume": 100000, "area": 1050 }
  ],
  "area_depth_per_volume": 100
}
