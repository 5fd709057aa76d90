// What going without some of the recurring charges would save.
import ./last_days { LastDays }
import ./stack { Stack }

// A charge that has stopped can't be canceled again, so it saves nothing.
pub fn yearly_saving(stacks: [Stack], last_days: LastDays) -> Int {
  claim result == stacks.sum(it => if last_days.has_stopped(it) { 0 } else { it.yearly_cost() })
  claim if stacks.all(it => last_days.has_stopped(it)) { result == 0 }

  stacks.filter(it => not last_days.has_stopped(it)).sum(it => it.yearly_cost())
}
