// What's to be ranked or planned.
import ./plan { Plan }
import ./shift { Shift }

// A job is the service of one turbine, and is known by its place in `turbines`.
// `allowed[shift][job]` says where the limits let it go.
pub data Workload { shifts: [Shift], turbines: List<Size>, allowed: List<List<Bool>> }

// Returns each shift's number of crews.
pub fn Workload.crews(self) -> List<Size> { @shifts.map(shift => shift.crews) }

// Returns the plan that gives each job this shift, or none if that breaks a rule.
pub fn Workload.checked_plan(self, shift_of: [Size]) -> Plan? {
  Plan.checked(@turbines, @crews(), @allowed, shift_of)
}

// The plan has just these jobs, crews and limits.
pub spec fn Workload.is_planned_by(self, plan: Plan) -> Bool {
  plan.turbines == @turbines
    and plan.crews == @shifts.map(shift => shift.crews)
    and plan.allowed == @allowed
}
