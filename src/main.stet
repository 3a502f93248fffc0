// The command line. This is the only module that reads files or prints.
import cli
import io
import system
import ./curve { Speed }
import ./energy
import ./farm { Expansion, Farm }
import ./input { Invalid }
import ./outage
import ./planner { NoRoom, make_plan }
import ./ranking { cheapest_stops }
import ./report
import ./request { Request }
import ./shading { largest_pairs }
import ./shift { Shift }
import ./wind { Width, Wind, coarse_directions, spread }
import ./workload { Workload }

// Works out the wake losses of a wind farm, and which turbines are cheapest to stop for service.
data Options {
  turbines: cli.File,           // a CSV of name, x_m, y_m, hub_height_m, diameter_m, model
  curves: cli.File,             // a CSV of model, speed_mps, power_kw, thrust_coefficient
  expansion: Expansion = 0.05,  // how much a wake's radius grows for each meter downwind
  spread: Width?,               // spread each wind direction over a sector this many degrees wide
  command: Command,
} where not command.lacks_turbines(), "too few arguments for FORECAST NAMES...: expected at least 2"

type Command =
  | losses(rose: cli.File)                   // each turbine's yearly energy and losses
  | shading(rose: cli.File, ShadingOptions)  // who shades whom, and what that costs in a year
  // which of the named turbines cost least to stop
  | rank(forecast: cli.File, names: List<Text>, ServiceOptions)
  // a shift in which to service each named turbine
  | plan(forecast: cli.File, names: List<Text>, ServiceOptions)

// Names may be left out only if there's a jobs file. The parser can't be told that, so Options has
// a rule for it. The rule's message is worded as the parser's own for too few operands, since it's
// the same mistake to the operator. The 2 are the forecast and one name.
fn Command.lacks_turbines(self) -> Bool {
  match self {
    :losses(_) | :shading(_, _) => false
    :rank(_, names, given) | :plan(_, names, given) => names.is_empty() and given.jobs is none
  }
}

data ShadingOptions {
  top: Size = 20,  // how many pairs to list
}

data ServiceOptions {
  jobs: cli.File?,   // a CSV of turbine, max_wind_mps, earliest, latest
  max_wind: Speed?,  // the most wind, in m/s, that any work may be done in
  down: List<Text>,  // a turbine that's out for the whole forecast
}

ShadingOptions is cli.Cli
ServiceOptions is cli.Cli { down as "--down NAME" }

Options is cli.Cli {
  turbines as "-t --turbines", curves as "-c --curves", command as "COMMAND"
}

// Why there's no plan, in words for the operator.
data NoPlan { message: Text }

// Reads and parses a file. Whatever goes wrong, the message names the file.
fn load<T: Owned>(file: cli.File, parse: fn(Str) -> T fails Invalid) -> T {
  text = io.read_text(file.path()) catch error { fail Invalid { message: "{error.unquoted()}" } }
  parse(text) catch invalid { fail Invalid { message: "{file.text()}: {invalid.message}" } }
}

// This may warn, so it has to come after all else that could be refused.
fn load_rose(file: cli.File, width: Width?) -> List<Wind> {
  winds = load(file, text => input.read_rose(text))
  if width is none and coarse_directions(winds) is some(count) {
    io.print_error(
      "wakes: the rose has only {count} directions; "
        + "if they stand for sectors, give their width as --spread"
    )
  }

  spread(winds, width else 0.0)
}

fn load_forecast(file: cli.File, width: Width?) -> List<Shift> {
  shifts = load(file, text => input.read_forecast(text))
  shifts.map(shift => Shift { ..shift, winds: spread(shift.winds, width else 0.0) })
}

fn load_request(names: [Text], given: ServiceOptions, farm: Farm, shifts: [Shift]) -> Request {
  var request = Request { names, max_wind: given.max_wind }
  if given.jobs is some(file) {
    request.rows = load(file, text => input.read_jobs(text, farm, shifts))
  }

  request
}

fn without_down(take farm: Farm, down: [Text], request: Request) -> Farm {
  // A name is refused just when it isn't in the turbines file.
  claim succeeds == down.all(name => (old farm.turbines).any(turbine => turbine.name == name))

  _ = input.find_turbines(farm, down)
  outage.leave_out(farm, down, request.all_names())
}

// What `rank` and `plan` are given. The farm is what's left once --down is allowed for.
data Service { farm: Farm, shifts: List<Shift>, request: Request }

fn load_service(
  take farm: Farm,
  forecast: cli.File,
  width: Width?,
  names: [Text],
  given: ServiceOptions,
) -> Service {
  shifts = load_forecast(forecast, width)
  request = load_request(names, given, farm, shifts)
  rest = without_down(farm, given.down, request)
  Service { farm: rest, shifts, request }
}

fn workload_of(farm: Farm, shifts: [Shift], request: Request) -> Workload {
  turbines = input.find_turbines(farm, request.all_names())
  allowed = request.allowed(farm, shifts, turbines)
  Workload { shifts, turbines, allowed }
}

fn service_ranking(farm: Farm, shifts: [Shift], request: Request) -> Text {
  // No turbine is ranked in a shift that's too windy for it, or outside its dates, or has no crew.
  claim before report.ranking(_, _, ranked) {
    every stop in ranked.stops {
      request.is_kept_by(farm.turbines[stop.turbine].name, stop.shift, shifts[stop.shift])
        and shifts[stop.shift].crews > 0
    }
  }

  // A turbine is listed with no shift only if none is open to it.
  claim before report.ranking(_, _, ranked) {
    every turbine in ranked.left_out {
      every index, shift in shifts {
        shift.crews == 0 or not request.is_kept_by(farm.turbines[turbine].name, index, shift)
      }
    }
  }

  claim before report.ranking(its_farm, its_shifts, _) {
    identical(its_farm, farm) and identical(its_shifts, shifts)
  }

  claim if succeeds { last report.ranking returned table and result == table }

  report.ranking(farm, shifts, cheapest_stops(farm, workload_of(farm, shifts, request)))
}

fn service_plan(farm: Farm, shifts: [Shift], request: Request) -> Text {
  // The plan that's printed stops each requested turbine exactly once, and no other.
  claim before report.schedule(_, _, costed) {
    every index, turbine in farm.turbines {
      costed.plan.stops().sum(stopped => stopped.count(each => each == index)) == Int(
        request.names.has(turbine.name) or request.rows.any(row => row.turbine == turbine.name)
      )
    }
  }

  // It never needs more crews in a shift than the forecast gives.
  claim before report.schedule(_, _, costed) {
    costed.plan.stops().size == shifts.size
      and every index, shift in shifts { costed.plan.stops()[index].size <= shift.crews }
  }

  // It stops no turbine in a shift that's too windy for it, or outside its dates.
  claim before report.schedule(_, _, costed) {
    every index, stopped in costed.plan.stops() {
      every turbine in stopped {
        request.is_kept_by(farm.turbines[turbine].name, index, shifts[index])
      }
    }
  }

  // There's said to be no room only if no choice of shifts for the requested turbines will do.
  claim if fails NoRoom(_) {
    last input.find_turbines(_, names) returned turbines
      and names == request.all_names()
      and every shift_of: List<Size> { not request.is_met_by(farm, shifts, turbines, shift_of) }
  }

  claim before report.schedule(its_farm, its_shifts, _) {
    identical(its_farm, farm) and identical(its_shifts, shifts)
  }

  claim if succeeds { last report.schedule returned table and result == table }

  report.schedule(farm, shifts, make_plan(farm, workload_of(farm, shifts, request)))
}

// Returns what to print.
fn run(options: Options) -> Text {
  claim never uses report.schedule except [service_plan]
  claim never uses report.ranking except [service_ranking]

  // Turbines are only ranked and planned once those that --down names have been left out.
  claim before service_ranking(its_farm, _, its_request) {
    last outage.leave_out(_, down, requested) returned left
      and identical(left, its_farm)
      and requested == its_request.all_names()
      and options.command is :rank(_, _, given)
      and down == given.down
  }

  claim before service_plan(its_farm, _, its_request) {
    last outage.leave_out(_, down, requested) returned left
      and identical(left, its_farm)
      and requested == its_request.all_names()
      and options.command is :plan(_, _, given)
      and down == given.down
  }

  curves = load(options.curves, text => input.read_curves(text))
  farm = load(options.turbines, text => input.read_farm(text, curves, options.expansion))
  match options.command {
    :losses(rose) => report.losses(farm, energy.by_turbine(farm, load_rose(rose, options.spread)))
    :shading(rose, shading) => {
      report.shading(farm, largest_pairs(farm, load_rose(rose, options.spread), shading.top))
    }
    :rank(forecast, names, given) => {
      service = load_service(farm, forecast, options.spread, names, given)
      service_ranking(service.farm, service.shifts, service.request)
    }
    :plan(forecast, names, given) => {
      service = load_service(farm, forecast, options.spread, names, given)
      service_plan(service.farm, service.shifts, service.request) catch NoRoom(no_room) {
        fail NoPlan { message: report.refusal(service.farm, service.request, no_room) }
      }
    }
  }
}

fn main() -> u8 {
  options = cli.read<Options>("wakes", reject_repeats: true) catch error {
    return cli.report(error)
  }

  output = run(options) catch failure {
    return match failure {
      Invalid(invalid) => io.report(2, "wakes: {system.unquoted_line(invalid.message)}")
      NoPlan(no_plan) => io.report(1, "wakes: {system.unquoted_line(no_plan.message)}")
    }
  }

  io.with_stdout(add => add(output)) catch error {
    return io.report(3, "wakes: the output is incomplete: {error}")
  }

  0
}
