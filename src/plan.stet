// A service plan. Its fields can only change here, so no search can break its rules.

// A job is the service of one turbine: job j stops `turbines[j]` in shift `shift_of[j]`. `crews`
// has each shift's number of crews.
pub type Plan {
  pub readonly turbines: List<Size>,
  pub readonly crews: List<Size>,
  pub readonly shift_of: List<Size>,
}
  // Every job has exactly one shift.
  claim @shift_of.size == @turbines.size
  claim every shift in @shift_of { shift < @crews.size }
  // No shift has more jobs than crews.
  claim every shift, available in @crews { @shift_of.count(each => each == shift) <= available }

// Returns none if the proposal breaks a rule.
pub fn Plan.checked(turbines: [Size], crews: [Size], shift_of: [Size]) -> Plan? {
  claim if result is some(plan) {
    plan.turbines == turbines and plan.crews == crews and plan.shift_of == shift_of
  }

  if shift_of.size != turbines.size or shift_of.any(shift => shift >= crews.size) { return none }
  for shift, available in crews {
    if shift_of.count(each => each == shift) > available { return none }
  }

  Plan { turbines, crews, shift_of }
}

pub fn Plan.jobs_in(self, shift: Size) -> List<Size> {
  require shift < @crews.size
  claim result.size <= @crews[shift]
  claim every job, its_shift in @shift_of {
    result.count(each => each == job) == Int(its_shift == shift)
  }

  var jobs = List<Size>()
  for job, its_shift in @shift_of {
    invariant jobs.size == @shift_of[..job].count(each => each == shift)
    invariant every other, others_shift in @shift_of {
      jobs.count(each => each == other) == Int(other < job and others_shift == shift)
    }

    if its_shift == shift { jobs.push(job) }
  }

  jobs
}

pub fn Plan.stopped_in(self, shift: Size) -> List<Size> {
  @jobs_in(shift).map(job => @turbines[job])
}

pub fn Plan.has_free_crew(self, shift: Size) -> Bool {
  shift < @crews.size and @shift_of.count(each => each == shift) < @crews[shift]
}

pub fn Plan.move_job(edit self, job: Size, shift: Size) {
  require @has_free_crew(shift)

  @shift_of[job] = shift
}

pub fn Plan.swap_jobs(edit self, job: Size, other: Size) { @shift_of.swap(job, other) }
