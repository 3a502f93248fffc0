import ./prices { Pricer }
import ./samples { any_time, farm_at, steady }
import ./shift { solo_costs }
import ./site { Site }

test "of two in line that could each come forward for nothing, only one does" {
  // On any day, one of a pair costs 8,000 kWh and both cost 18,000.
  all = List.filled_by(2 * each(1..9), index => Size(index))
  site = Site.new(farm_at(all.map(index => (800.0 * F64(index % 2), 2000.0 * F64(index / 2)))))
  shifts = List.filled(3, steady(270.0, 8.0, 16))
  late = Plan.checked(
    all,
    [16, 16, 16],
    any_time(3, all.size),
    all.map(index => Size(2 - index % 2)),
  ) else panic("that fits")
  solo = solo_costs(site, shifts, all)
  var priced = PricedPlan.new(late, Pricer.new(site, shifts, solo))
  bring_forward(edit priced, tie_margin)
  for pair in priced.plan.shift_of.chunks(2) { expect pair.sorted() == [0, 1] }
}
