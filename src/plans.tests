import random
import ./samples { plan_of }

const names: List<Text> = ["load", "api", "db", "cache"]

test "a plan that isn't NAME=PERCENT parts joined by commas is refused" {
  part = each(
    "",
    "db",
    "db=",
    "=20",
    "db=0",
    "db=100",
    "db=-5",
    "db=+5",
    "db=2.5",
    "db=20%",
    "db= 20",
    "db=2=0",
    "db=99999999999999999999",
  )
  expect parse(each("api=50,{part}", "{part},api=50"), names) fails Mistake.malformed
  expect parse("", names) fails Mistake.malformed
}

test "a plan names at least two known processes, each once, and leaves a partner" {
  expect parse("api=50,web=20", names) fails Mistake.unknown("web")
  expect parse("api=50, db=20", names) fails Mistake.unknown(" db")
  expect parse("api=50,db=20,api=50", names) fails Mistake.repeated("api")
  expect parse("api=50", names) fails Mistake.too_few
  expect parse("api=50,db=20,load=1,cache=9", names) fails Mistake.no_partner
}

test "a name with a comma can't be planned" {
  expect parse("a,b=50,c=20", ["a,b", "c", "d"]) fails Mistake.malformed
}

test "any other plan is read, with its parts in the order of the commands" (
  drawn: [Speedup; 4],
  seed: u32,
) {
  var speedups = drawn
  speedups[each(0..4)] = 0
  var words = List<Text>(), rng = random.new(seed)
  for at, speedup in speedups {
    if speedup > 0 { words.push("{names[at]}={speedup}") }
  }

  rng.shuffle(edit words)
  if words.size < 2 {
    expect parse(words.join(","), names) fails
  } else {
    expect parse(words.join(","), names) == plan_of(speedups)
  }
}
