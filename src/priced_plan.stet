// The plan that a search has reached, with prices that are always that plan's.
import ./plan { CostedPlan, Plan }
import ./prices { Pricer, Prices }
import ./work

pub type PricedPlan {
  pub readonly plan: Plan,
  pub readonly prices: List<Prices>,  // for each shift
  pub readonly pricer: Pricer,
  pub readonly work: F64 = 0.0,  // what the search has done so far
}
  claim @prices.size == @plan.crews.size
  claim every shift, own in @prices { @plan.has_just(own.inside, shift) }

pub fn PricedPlan.new(take plan: Plan, pricer: Pricer) -> PricedPlan {
  claim identical(result.plan, old plan)

  prices = pricer.price(plan)
  PricedPlan { plan, prices, pricer }
}

// In kWh.
pub fn PricedPlan.total(self) -> F64 { @prices.sum(own => own.cost().energy) }

pub fn PricedPlan.costed(self) -> CostedPlan {
  CostedPlan.new(@plan, @prices.map(own => own.cost()))
}

// Returns each job's place among those inside its shift.
pub fn PricedPlan.places(self) -> List<Size> {
  var places = List.filled(@plan.shift_of.size, Size(0))
  for own in @prices {
    for place, job in own.inside { places[job] = place }
  }

  places
}

// Takes another plan for the same jobs, and prices the shifts that differ.
pub fn PricedPlan.adopt(edit self, take next: Plan) {
  insides = @prices.map(own => own.inside)
  @prices = @pricer.reprice(next, replace(edit @prices, []))
  @plan = next

  @work += work.to_weigh_exchanges(@plan.turbines.size, @prices.size)
  for shift, own in @prices {
    if own.inside != insides[shift] { @work += own.work() }
  }
}

// Goes back to a copy that was made earlier. The work that was done since then still counts.
pub fn PricedPlan.go_back_to(edit self, take earlier: PricedPlan) {
  self = PricedPlan { ..earlier, work: @work }
}
