// A service plan. Its fields can only change here, so no search can break its rules.

// A job is the service of one turbine: job j stops `turbines[j]` in shift `shift_of[j]`. `crews`
// has each shift's number of crews, and `allowed[shift][job]` says where the limits let a job go.
pub type Plan {
  pub readonly turbines: List<Size>,
  pub readonly crews: List<Size>,
  pub readonly allowed: List<List<Bool>>,
  pub readonly shift_of: List<Size>,
}
  // Every job has exactly one shift.
  claim @shift_of.size == @turbines.size
  claim every shift in @shift_of { shift < @crews.size }
  // No shift has more jobs than crews.
  claim every shift, available in @crews { @shift_of.count(each => each == shift) <= available }
  claim @turbines.size <= @crews.sum()
  // No job is in a shift that its limits rule out.
  claim every job, shift in @shift_of { is_allowed(@allowed, shift, job) }

pub spec fn is_allowed(allowed: [List<Bool>], shift: Int, job: Int) -> Bool {
  0 <= shift < allowed.size and 0 <= job < allowed[shift].size and allowed[shift][job]
}

// Every job is allowed in every shift.
pub spec fn has_no_limits(allowed: [List<Bool>]) -> Bool {
  allowed.all(row => row.all(is_let_in => is_let_in))
}

// A proposal has one shift for each job, within the crews and the limits.
pub spec fn is_workable(shift_of: [Size], jobs: Int, crews: [Size], allowed: [List<Bool>]) -> Bool {
  shift_of.size == jobs
    and (every job, shift in shift_of { shift < crews.size and is_allowed(allowed, shift, job) })
    and every shift, available in crews { shift_of.count(each => each == shift) <= available }
}

// Returns none if the proposal breaks a rule.
pub fn Plan.checked(
  turbines: [Size],
  crews: [Size],
  allowed: [List<Bool>],
  shift_of: [Size],
) -> Plan? {
  claim if result is some(plan) {
    plan.turbines == turbines
      and plan.crews == crews
      and plan.allowed == allowed
      and plan.shift_of == shift_of
  }

  if shift_of.size != turbines.size or shift_of.any(shift => shift >= crews.size) { return none }
  for shift, available in crews {
    if shift_of.count(each => each == shift) > available { return none }
  }

  for job, shift in shift_of {
    if not allowed[shift][job] { return none }
  }

  prove every end in 0..=crews.size { shift_of.count(shift => shift < end) <= crews[..end].sum() }
  Plan { turbines, crews, allowed, shift_of }
}

// The two differ at most in which shift each job has.
pub spec fn Plan.is_like(self, other: Plan) -> Bool {
  @turbines == other.turbines and @crews == other.crews and @allowed == other.allowed
}

// The same plan, in a farm whose turbines are numbered differently.
pub fn Plan.for_turbines(self, turbines: [Size]) -> Plan {
  require turbines.size == @turbines.size

  Plan { ..self, turbines }
}

pub fn Plan.jobs_in(self, shift: Size) -> List<Size> {
  require shift < @crews.size
  claim result.size <= @crews[shift]
  claim @has_just(result, shift)

  var jobs = List<Size>()
  for job, its_shift in @shift_of {
    invariant jobs.size == @shift_of[..job].count(each => each == shift)

    if its_shift == shift { jobs.push(job) }
  }

  jobs
}

// Returns the turbines that each shift stops.
pub fn Plan.stops(self) -> List<List<Size>> {
  claim result.size == @crews.size

  // No shift stops more than its crews can do.
  claim every shift, stopped in result { stopped.size <= @crews[shift] }

  // A turbine is stopped once for each of its jobs, in that job's shift, and at no other time.
  claim every turbine: Size {
    result.sum(stopped => stopped.count(each => each == turbine))
      == @turbines.count(each => each == turbine)
  }

  claim every job, shift in @shift_of { result[shift].has(@turbines[job]) }

  claim every shift, stopped in result {
    every turbine in stopped {
      any job, its_shift in @shift_of { its_shift == shift and @turbines[job] == turbine }
    }
  }

  var stops = List.filled(@crews.size, List<Size>())
  for job, shift in @shift_of {
    invariant stops.size == @crews.size
    invariant every index, stopped in stops {
      stopped.size == @shift_of[..job].count(each => each == index)
    }

    invariant every turbine: Size {
      stops.sum(stopped => stopped.count(each => each == turbine))
        == @turbines[..job].count(each => each == turbine)
    }

    stops[shift].push(@turbines[job])
  }

  stops
}

pub fn Plan.has_free_crew(self, shift: Size) -> Bool {
  shift < @crews.size and @shift_of.count(each => each == shift) < @crews[shift]
}

pub fn Plan.move_job(edit self, job: Size, shift: Size) {
  require @has_free_crew(shift), @allowed[shift][job]

  @shift_of[job] = shift
}

pub fn Plan.can_swap(self, job: Size, other: Size) -> Bool {
  @allowed[@shift_of[other]][job] and @allowed[@shift_of[job]][other]
}

pub fn Plan.swap_jobs(edit self, job: Size, other: Size) {
  require @can_swap(job, other)

  @shift_of.swap(job, other)
}

// What it costs to stop some jobs together in a shift, in kWh.
pub data Cost { jobs: List<Size>, energy: F64 }

pub type CostedPlan { pub readonly plan: Plan, pub readonly costs: List<Cost> }
  claim @plan.is_costed_by(@costs)

pub fn CostedPlan.new(take plan: Plan, take costs: List<Cost>) -> CostedPlan {
  proved require plan.is_costed_by(costs)

  CostedPlan { plan, costs }
}

pub fn CostedPlan.total(self) -> F64 { @costs.sum(cost => cost.energy) }

// There's a cost for each shift, and it was found for just the jobs that the plan has there.
pub spec fn Plan.is_costed_by(self, costs: [Cost]) -> Bool {
  costs.size == @crews.size and every shift, cost in costs { @has_just(cost.jobs, shift) }
}

pub spec fn Plan.has_just(self, jobs: [Size], shift: Int) -> Bool {
  (every job in jobs { job < @shift_of.size }) and every job, its_shift in @shift_of {
    jobs.count(each => each == job) == Int(its_shift == shift)
  }
}
