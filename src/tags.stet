// Issuing tags.
import server/saved_state { Tx }
import ./state { stamp, State, Tag }

// Crockford's base 32, which leaves out the letters that are easily misread.
const alphabet = "0123456789ABCDEFGHJKMNPQRSTVWXYZ"

// A code such as 7K3M-9QXD-2ATB, which can't be guessed.
fn random_code() -> Text {
  var code = ""
  for at in 0..12 {
    if at is 4 | 8 { code.push('-') }
    code.push(alphabet[Random.below(alphabet.size)])
  }

  code
}

// Returns a new tag's code, which the caller has to put on that plant.
pub fn issue(edit state: State, tx: Tx, plant: Str) -> Text {
  var code = random_code()
  while state.tags.has(code) { code = random_code() }
  state.tags.insert(code, Tag { plant, issued: stamp(tx) })
  code
}
