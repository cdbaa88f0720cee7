// How large a class this computer can work out. One slip in a number or a file's name can ask for
// any amount of memory, so each thing that grows is checked before it's allocated.
import runtime

pub type Capacity { bytes: Size }

// These were measured on the built program, and rounded up.
const bytes_per_file_byte = 100
const bytes_per_cue = 480
const bytes_per_name_byte = 7
const bytes_per_breath_to_share = 48

// Half of the memory is left for everything else on the computer.
pub fn of_this_computer() -> Capacity {
  Capacity { bytes: min(runtime.read(:memory_limit) else Size.largest(), Size.largest()) / 2 }
}

pub fn Capacity.file_bytes(self) -> Size { @bytes / bytes_per_file_byte }

// Every row of the sheet can be as wide as the longest name.
pub fn Capacity.cues(self, longest_name: Size) -> Size {
  @bytes / (bytes_per_cue + bytes_per_name_byte * longest_name)
}

pub fn Capacity.breaths_to_share(self) -> Size { @bytes / bytes_per_breath_to_share }
