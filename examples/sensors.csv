sensor,min_raw,max_raw,min_pressure,max_pressure,allowed_dip
PT-101,0,4095,0,10,
PT-102,0,4095,0,10,
PT-103,0,4095,0,10,0.05
