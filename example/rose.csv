direction_deg,speed_mps,frequency
0,1.5,0.577
0,4.5,1.653
0,7.5,1.839
0,10.5,1.221
0,13.5,0.526
0,16.5,0.150
0,19.5,0.029
0,22.5,0.004
0,25.5,0.000
45,1.5,0.577
45,4.5,1.653
45,7.5,1.839
45,10.5,1.221
45,13.5,0.526
45,16.5,0.150
45,19.5,0.029
45,22.5,0.004
45,25.5,0.000
90,1.5,0.853
90,4.5,2.509
90,7.5,2.959
90,10.5,2.158
90,13.5,1.060
90,16.5,0.360
90,19.5,0.085
90,22.5,0.014
90,25.5,0.002
135,1.5,0.853
135,4.5,2.509
135,7.5,2.959
135,10.5,2.158
135,13.5,1.060
135,16.5,0.360
135,19.5,0.085
135,22.5,0.014
135,25.5,0.002
180,1.5,0.914
180,4.5,2.747
180,7.5,3.401
180,10.5,2.684
180,13.5,1.473
180,16.5,0.578
180,19.5,0.164
180,22.5,0.034
180,25.5,0.005
225,1.5,1.059
225,4.5,3.343
225,7.5,4.610
225,10.5,4.327
225,13.5,3.033
225,16.5,1.638
225,19.5,0.689
225,22.5,0.227
225,25.5,0.059
270,1.5,1.282
270,4.5,4.047
270,7.5,5.581
270,10.5,5.238
270,13.5,3.672
270,16.5,1.982
270,19.5,0.835
270,22.5,0.275
270,25.5,0.071
315,1.5,0.862
315,4.5,2.683
315,7.5,3.589
315,10.5,3.206
315,13.5,2.096
315,16.5,1.034
315,19.5,0.389
315,22.5,0.112
315,25.5,0.025
