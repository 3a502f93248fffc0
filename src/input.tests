const curves_header = "model,speed_mps,power_kw,thrust_coefficient\n"
const turbines_header = "name,x_m,y_m,hub_height_m,diameter_m,model\n"
const rose_header = "direction_deg,speed_mps,frequency\n"
const forecast_header = "shift,crews,hours,direction_deg,speed_mps\n"

fn farm_from(text: Str) -> Farm {
  curves = read_curves(curves_header + "a,4,200,0.8\nb,3,0,1.1\na,25,2000,0.1\nb,30,5000,0.1\n")
  read_farm(text, curves, 0.05)
}

fn complaint(read: fn() fails Invalid) -> Text {
  read() catch invalid { return invalid.message }
  "accepted"
}

fn curves_complaint(rows: Str) -> Text {
  complaint(() => { _ = read_curves(curves_header + rows) })
}

fn farm_complaint(rows: Str) -> Text {
  complaint(() => { _ = farm_from(turbines_header + rows) })
}

fn rose_complaint(rows: Str) -> Text {
  complaint(() => { _ = read_rose(rose_header + rows) })
}

fn forecast_complaint(rows: Str) -> Text {
  complaint(() => { _ = read_forecast(forecast_header + rows) })
}

test "columns are found by name, and spaces, other columns and empty rows are ignored" {
  farm = farm_from(
    "model, name,note,y_m,x_m,diameter_m,hub_height_m\r\nb, T1 ,new,2,1,126,90\r\n,,,,,,\r\n"
  )
  expect farm.turbines
    == [Turbine { name: "T1", x: 1.0, y: 2.0, hub_height: 90.0, diameter: 126.0, model: 1 }]
  expect farm.curves[1].points[0] == Point { speed: 3.0, power: 0.0, thrust: 1.1 }
}

test "frequencies are scaled to a year" {
  expect read_rose(rose_header + "270,8,3\n90,5.5,1\n") == [
    Wind { direction: 270.0, speed: 8.0, hours: 6570.0 },
    Wind { direction: 90.0, speed: 5.5, hours: 2190.0 },
  ]
}

test curves_complaint {
  ""                 => "it has no rows of data"
  "a,4,1,1"          => "model a needs at least two rows"
  "a,4,1,1\na,4,2,1" => "the speeds of model a must rise from row to row, on line 3"
  "a,4,-1,1"         => "power_kw: must be from 0 to 1,000,000,000, on line 2"
  "a,4,1,80"         => "thrust_coefficient: must be from 0 to 10, on line 2"
  "a,4,1"            => "a row has a different number of cells than the header, on line 2"
}

test farm_complaint {
  "T1,0,0,70,80,a\nT2,80,0,70,80,a"  => "accepted"
  "T1,0,0,70,80,a\nT2,79,0,70,80,a"  => "the rotors of T1 and T2 would collide, on line 3"
  "T1,0,0,70,80,a\nT1,500,0,70,80,a" => "there's already a turbine named T1, on line 3"
  "T1,0,0,70,80,c"                   => "there's no curve for model c, on line 2"
  "T1,0,0,70,0,a"                    => "diameter_m: must be from 0.01 to 10,000, on line 2"
  "T1,NaN,0,70,80,a"                 => "x_m: must be within 100,000,000 of 0, on line 2"
  ",0,0,70,80,a"                     => "name: can't be blank, on line 2"
}

test rose_complaint {
  "360,0,1"              => "accepted"
  "361,8,1"              => "direction_deg: must be from 0 to 360, on line 2"
  "0,8,-1"               => "frequency: can't be negative, on line 2"
  "0,8,0"                => "the frequencies are all 0"
  "0,8,1e308\n0,9,1e308" => "the frequencies are too large to add up"
}

test "a shift's rows are gathered, even if they're apart" {
  shifts = read_forecast(forecast_header + "tue,2,3,270,8\nmon,0,8,0,5\ntue,2,5,280,9")
  expect shifts.map(shift => "{shift.name} {shift.crews}") == ["tue 2", "mon 0"]
  expect shifts[0].winds == [
    Wind { direction: 270.0, speed: 8.0, hours: 3.0 },
    Wind { direction: 280.0, speed: 9.0, hours: 5.0 },
  ]
}

test forecast_complaint {
  "mon,2,4,0,8\nmon,3,4,0,8" => "shift mon must have the same crews in every row, on line 3"
  "mon,2,0,0,8"              => "hours: must be above 0, and at most 1,000,000, on line 2"
  "mon,0,4,0,8"              => "no shift has a crew"
}
