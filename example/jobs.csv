turbine,max_wind_mps,earliest,latest
A1,12,,Fri
A2,12,Sat,
B2,,,
B3,8,,
