grade,breadth_mm,depth_mm,length_mm,price,bending_mpa,shear_mpa,stiffness_mpa,density_kg_m3
C16,45,145,4800,17.30,16,3.2,8000,370
C24,45,145,4800,20.60,24,4,11000,420
C16,45,195,3600,17.90,16,3.2,8000,370
C16,45,195,4800,23.80,16,3.2,8000,370
C24,45,195,3600,20.70,24,4,11000,420
C24,45,195,4800,27.60,24,4,11000,420
C24,70,195,4800,44.90,24,4,11000,420
Reclaimed,50,195,4800,9.00,,,9000,450
C16,45,220,3600,20.90,16,3.2,8000,370
C16,45,220,4800,27.90,16,3.2,8000,370
C24,45,220,3600,24.10,24,4,11000,420
C24,45,220,4800,32.10,24,4,11000,420
C24,45,245,4800,38.40,24,4,11000,420
LVL,45,300,7200,96.00,44,4.2,13800,510
