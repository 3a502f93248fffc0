name,x_m,y_m,hub_height_m,diameter_m,model
A1,424000,6151000,70,80,2MW
A2,424560,6151000,70,80,2MW
A3,425120,6151000,70,80,2MW
A4,425680,6151000,70,80,2MW
B1,424060,6150520,70,80,2MW
B2,424620,6150520,70,80,2MW
B3,425180,6150520,70,80,2MW
B4,425740,6150520,70,80,2MW
C1,424120,6150040,70,80,2MW
C2,424680,6150040,70,80,2MW
C3,425240,6150040,70,80,2MW
C4,425800,6150040,70,80,2MW
