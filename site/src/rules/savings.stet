// What going without some of the recurring charges would save.
import time { Date }
import ./stack { Stack }

// A charge that had stopped by `last_day` can't be canceled again, so it saves nothing.
pub fn yearly_saving(stacks: [Stack], last_day: Date) -> Int {
  claim result == stacks.sum(it => if it.has_stopped(last_day) { 0 } else { it.yearly_cost() })
  claim if stacks.all(it => it.has_stopped(last_day)) { result == 0 }

  stacks.filter(it => not it.has_stopped(last_day)).sum(it => it.yearly_cost())
}
