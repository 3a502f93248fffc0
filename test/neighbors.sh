#!/bin/sh
# Plans neighbors at the upwind corner of a cluster of 10,000, where each stop reaches thousands of
# turbines. That shouldn't take many times as long as ranking them.
set -e

awk 'BEGIN {
  print "name,x_m,y_m,hub_height_m,diameter_m,model"
  for (i = 0; i < 10000; i++) {
    farm = int(i / 100); u = 1000 * (i % 10) - 4500; v = 1000 * (int(i / 10) % 10) - 4500
    x = 20000 * (farm % 10) + u * cos(farm) - v * sin(farm) + i * 37 % 90
    y = 20000 * int(farm / 10) + u * sin(farm) + v * cos(farm) + i * 53 % 90
    printf "T%d,%d,%d,105,164,a\n", i, x, y
  }
}' > turbines.csv
awk 'BEGIN {
  print "model,speed_mps,power_kw,thrust_coefficient"
  for (speed = 3; speed <= 11; speed++)
    print "a," speed "," 6 * speed ^ 3 - 120 "," 0.9 - speed / 80
  print "a,15,7866,0.3\na,25,7866,0.05"
}' > curves.csv
awk 'BEGIN {
  print "shift,crews,hours,direction_deg,speed_mps"
  for (at = 0; at < 56; at++)
    print "S" int(at / 2) ",6,6," 225 + at * 7.3 % 30 "," 4.5 + at * 2.3 % 6
}' > forecast.csv

# Prints the processor's seconds for a run, which other work on the machine changes little.
seconds() {
  ("$PROGRAM" -t turbines.csv -c curves.csv --spread 15 "$@" > out && times) |
    awk -F '[ms]' 'NR == 2 { print 60 * $1 + $2 }'
}

# Writes a job for so many turbines, from the first and in steps of so many. If there's a number of
# shifts, each job is fixed to one of those.
write_jobs() {
  awk -v count="$1" -v first="$2" -v step="$3" -v shifts="$4" 'BEGIN {
    print "turbine,max_wind_mps,earliest,latest"
    for (i = 0; i < count; i++) {
      date = shifts ? "S" i % shifts : ""
      print "T" first + step * i ",," date "," date
    }
  }' > jobs.csv
}

# The aim is ten times the ranking's time. This allows twice that, since machines differ.
check() {
  write_jobs "$@"
  ranking=$(seconds rank forecast.csv --jobs jobs.csv)
  planning=$(seconds plan forecast.csv --jobs jobs.csv)
  echo "jobs $*: ranked in $ranking s, planned in $planning s"
  grep -q '^whole plan' out
  awk "BEGIN { exit $planning > 20 * $ranking }"
}

check 12 0 1
check 150 0 1

# On both sides of the limit for an exact plan, in the middle of the cluster, and spread over it.
check 13 0 1
check 60 0 1
check 12 3300 1
check 100 3300 1
check 100 0 97

# With nothing to choose.
check 12 0 1 12
check 12 0 1 2
check 150 0 1 25
