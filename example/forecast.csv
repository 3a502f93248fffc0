shift,crews,hours,direction_deg,speed_mps
Thu,2,4,268,8.0
Thu,2,4,274,8.5
Fri,2,4,225,11.0
Fri,2,4,230,12.5
Sat,1,4,175,7.5
Sat,1,4,170,7.0
Sun,0,8,120,3.0
Mon,3,4,45,6.5
Mon,3,4,60,7.5
