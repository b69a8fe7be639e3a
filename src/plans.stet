// A plan imagines that several processes are faster at once.
import ./pacer { Speedup }

// `member` is the process's position among the commands.
pub data Part { member: Size, process: Text, speedup: Speedup }

// The parts are in the order of the commands.
pub data Plan { parts: List<Part> }

pub fn Plan.includes(self, member: Size) -> Bool { @parts.any(part => part.member == member) }

pub fn Plan.title(self) -> Text {
  "plan " + @parts.map(part => "{part.process}={part.speedup}").join(",")
}

pub fn Plan.processes(self) -> Text { @parts.map(part => part.process).join(",") }
pub fn Plan.percentages(self) -> Text { @parts.map(part => "{part.speedup}%").join(",") }
