room,load,weight_kn,across_from_mm,across_to_mm,along_from_mm,along_to_mm
Living room,Stove,1.5,0,600,1800,2400
Living room,Wall,2.5,2950,3050,0,4200
