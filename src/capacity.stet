// How large a class this computer can work out. One slip in a number can ask for any amount of
// memory, so the two things that grow with a number are checked before they're allocated.
import runtime

pub data Capacity { cues: Size, breaths_to_share: Size }

// These were measured on the built program, and rounded up.
const bytes_per_cue = 450
const bytes_per_breath_to_share = 48

// Half of the memory is left for everything else on the computer.
pub fn of_this_computer() -> Capacity {
  bytes = min(runtime.read(:memory_limit) else Size.largest(), Size.largest()) / 2
  Capacity { cues: bytes / bytes_per_cue, breaths_to_share: bytes / bytes_per_breath_to_share }
}
