// Helps tests play a script and read what it prints.
import ./play { play }
import ./script { parse }

// What each step says, in turn.
pub fn sayings(script: Str, seed: Int = 1) -> List<Text> {
  var all = List<Text>()
  play(parse(script), seed, said => all.push(said))
  all
}

pub fn printed(script: Str, seed: Int = 1) -> Text { sayings(script, seed).join("") }
