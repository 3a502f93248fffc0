// The text of input files that several modules' tests share.

pub const curves_header = "model,speed_mps,power_kw,thrust_coefficient\n"
pub const turbines_header = "name,x_m,y_m,hub_height_m,diameter_m,model\n"
pub const rose_header = "direction_deg,speed_mps,frequency\n"
pub const jobs_header = "turbine,max_wind_mps,earliest,latest\n"
pub const forecast_header = "shift,crews,hours,direction_deg,speed_mps\n"

// It has one model, which is named 2MW.
pub const example_curves: Str = embed "../example/curves.csv"
