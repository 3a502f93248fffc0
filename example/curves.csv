model,speed_mps,power_kw,thrust_coefficient
2MW,4,65,0.82
2MW,5,155,0.81
2MW,6,280,0.8
2MW,7,460,0.8
2MW,8,700,0.8
2MW,9,1000,0.8
2MW,10,1340,0.79
2MW,11,1660,0.74
2MW,12,1870,0.7
2MW,13,1960,0.41
2MW,15,2000,0.25
2MW,20,2000,0.1
2MW,25,2000,0.05
