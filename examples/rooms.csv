room,span_mm,width_mm,bearing_mm,dead_kpa,live_kpa,safety_factor,max_gap_mm,sag_ratio,min_hz,max_sag_mm,max_depth_mm
Living room,4200,5100,50,0.5,1.5,2.4,600,300,8,14,
Kitchen,3300,3650,50,1.2,1.5,2.4,450,360,11,,250
Store,2100,2460,50,0.5,5,2.4,600,250,8,,
