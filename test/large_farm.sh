#!/bin/sh
# Runs the built program on a farm of 1,024 turbines.
set -e

awk 'BEGIN {
  print "name,x_m,y_m,hub_height_m,diameter_m,model"
  for (i = 0; i < 1024; i++)
    printf "T%d,%d,%d,70,80,a\n", i, 424000 + 800 * (i % 32), 6151000 + 1400 * int(i / 32)
}' > turbines.csv
printf 'model,speed_mps,power_kw,thrust_coefficient\na,4,200,0.75\na,13,2000,0.75\n' > curves.csv

wakes() { "$PROGRAM" -t turbines.csv -c curves.csv "$@"; }

# In a west wind no wake reaches the next row, and the turbine n places upwind takes 0.5 / (n + 1)^2
# of the wind. That gives every turbine's loss in closed form.
printf 'direction_deg,speed_mps,frequency\n270,8,1\n' > west.csv
wakes losses west.csv > out
tr -d , < out | awk '/^T/ {
  squares = 0
  for (n = 1; n <= substr($1, 2) % 32; n++) squares += (0.5 / (n + 1) ^ 2) ^ 2
  error = $4 - 8.76 * 200 * 8 * sqrt(squares)
  if (-0.06 < error && error < 0.06) right++; else print "wrong loss: " $0
} END { exit right != 1024 }'

# With 360 directions and 30 speeds, the worst pairs are neighbors in a row.
awk 'BEGIN {
  print "direction_deg,speed_mps,frequency"
  for (direction = 0; direction < 360; direction += 30)
    for (speed = 1; speed <= 30; speed++) print direction "," speed ",1"
}' > rose.csv
wakes shading rose.csv --spread 30 --top 100 > out
awk '/^T/ && (substr($1, 2) - substr($2, 2)) ^ 2 == 1 { right++ } END { exit right != 100 }' out

# A plan for 128 turbines, in 28 shifts of 5 crews, has each turbine once and overloads no shift.
awk 'BEGIN {
  print "shift,crews,hours,direction_deg,speed_mps"
  for (day = 0; day < 28; day++)
    for (hour = 0; hour < 8; hour++)
      print "day" day ",5,1," (day * 45 + hour) % 360 "," 6 + (day * 7 + hour) % 5
}' > forecast.csv
awk 'BEGIN { for (i = 0; i < 128; i++) print "T" i }' | sort > requested
wakes plan forecast.csv $(cat requested) > out
tr -s ' ,' '\n\n' < out | grep '^T' | sort | diff requested -
awk 'gsub(/T/, "T") > 5 { exit 1 }' out

# With a job for each of the 1,024, the plan has each once, within its dates and its wind limit.
# Odd days end with a gust of 20 m/s, which only every other turbine may be stopped in.
awk 'BEGIN {
  print "shift,crews,hours,direction_deg,speed_mps"
  for (day = 0; day < 28; day++) {
    print "day" day ",45,8," day * 45 % 360 "," 6 + day % 5
    if (day % 2) print "day" day ",45,0.1,0,20"
  }
}' > gusts.csv
awk 'BEGIN {
  print "turbine,max_wind_mps,earliest,latest"
  for (i = 0; i < 1024; i++) print "T" i "," (i % 2 ? "" : 12) ",day" i % 21 ",day" i % 21 + 7
}' > jobs.csv
wakes plan gusts.csv --jobs jobs.csv > out
tr -d , < out | awk '/^day/ {
  day = substr($1, 4) + 0
  if (NF - 5 > 45) wrong++
  for (at = 6; at <= NF && $at != "-"; at++) {
    i = substr($at, 2) + 0
    if (seen[i]++ || day < i % 21 || day > i % 21 + 7 || (day % 2 && i % 2 == 0)) wrong++
    stops++
  }
} END { exit wrong || stops != 1024 }'

# If none may be stopped in a gust, 14 days are too few, and the message names every turbine.
status=0
wakes plan gusts.csv --jobs jobs.csv --max-wind 12 > out 2> error || status=$?
test $status = 1
test ! -s out
awk 'BEGIN {
  printf "wakes: the crews and limits leave no room for %d of these: T0", 1024 - 14 * 45
  for (i = 1; i < 1024; i++) printf ", T%d", i
  print ""
}' | diff - error

# With every third turbine down, the rest get just what they would from a file without those rows.
awk -F , 'NR == 1 || NR % 3' turbines.csv > running.csv
down=$(awk -F , 'NR % 3 == 0 { print "--down", $1 }' turbines.csv)
cut -d , -f 1 running.csv | grep T > running
for job in "rank gusts.csv $(cat running)" "plan forecast.csv $(head -n 128 running)"; do
  wakes $job $down > out
  "$PROGRAM" -t running.csv -c curves.csv $job | diff out -
done

# If those that are down have jobs too, the plan still has each of the 1,024 once.
wakes plan gusts.csv --jobs jobs.csv $down > out
cut -d , -f 1 jobs.csv | grep T | sort > all
tr -s ' ,' '\n\n' < out | grep '^T' | sort | diff all -

# When two days cost the same to within 0.1 kWh a stop, all 1,024 turbines go on the first.
printf 'shift,crews,hours,direction_deg,speed_mps\nmon,1024,8,9,13\ntue,1024,7.99999,9,13\n' > tie.csv
printf 'model,speed_mps,power_kw,thrust_coefficient\na,4,2000,0.1\na,25,2000,0.1\n' > flat.csv
"$PROGRAM" -t turbines.csv -c flat.csv plan tie.csv $(cut -d , -f 1 turbines.csv | grep T) > out
grep -q '^mon  *1024 of 1024' out

# In tests the cores take turns. Here they overlap, and have to print just what one core does.
if command -v taskset > /dev/null; then
  core=$(taskset -cp $$ | sed 's/.*: //; s/[,-].*//')
  for job in "losses rose.csv --spread 30" "plan forecast.csv $(cat requested)"; do
    wakes $job > out
    taskset -c "$core" "$PROGRAM" -t turbines.csv -c curves.csv $job | diff out -
  done
fi
