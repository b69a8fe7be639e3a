// A plan imagines that several processes are faster at once.
import ./pacer { Speedup }

// `member` is the process's position among the commands.
pub data Part { member: Size, process: Text, speedup: Speedup }

// The parts are in the order of the commands, and no process has two.
pub data Plan { parts: List<Part> } where parts.size >= 2 and is_in_order(parts)

fn is_in_order(parts: [Part]) -> Bool {
  every at in 0..parts.size {
    every earlier in 0..at { parts[earlier].member < parts[at].member }
  }
}

pub type Mistake = malformed | unknown(Text) | repeated(Text) | too_few | no_partner

// Reads a plan such as "api=50,db=20". `names` are those of all the commands, in order.
pub fn parse(text: Str, names: [Text]) -> Plan {
  claim if succeeds {
    2 <= result.parts.size < names.size
      and every part in result.parts { names.get(part.member) == part.process and part.speedup > 0 }
  }

  var speedups = Map<Text, Speedup>()
  for part in text.split(',') {
    invariant every _, speedup in speedups { speedup > 0 }

    (process, some(digits)) = part.cut('=') else fail Mistake.malformed
    some(percent) = digits.parse_digits(10) else fail Mistake.malformed
    if process.is_empty() or percent is not 1..=99 { fail Mistake.malformed }
    if not names.has(process) { fail Mistake.unknown(process) }
    if speedups.has(process) { fail Mistake.repeated(process) }
    speedups[process] = percent
  }

  var parts = List<Part>()
  for member, process in names {
    if speedups.get(process) is some(speedup) { parts.push(Part { member, process, speedup }) }
  }

  if parts.size < 2 { fail Mistake.too_few }
  if parts.size == names.size { fail Mistake.no_partner }
  Plan { parts }
}

pub fn Mistake.message(self) -> LogLine {
  match self {
    :malformed => "--plan needs NAME=PERCENT parts joined by commas, with percentages from 1 to 99"
    :unknown(name) => "--plan names {name}, but no process has that name"
    :repeated(name) => "--plan names {name} twice"
    :too_few => "--plan needs at least two processes"
    :no_partner => "--plan names every process, which leaves no partner to pause"
  }
}

pub fn Plan.includes(self, member: Size) -> Bool { @parts.any(part => part.member == member) }

pub fn Plan.title(self) -> Text {
  "plan " + @parts.map(part => "{part.process}={part.speedup}").join(",")
}

pub fn Plan.processes(self) -> Text { @parts.map(part => part.process).join(",") }
pub fn Plan.percentages(self) -> Text { @parts.map(part => "{part.speedup}%").join(",") }
