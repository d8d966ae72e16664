// The codes that stand for a laboratory and its samples in one round. They're drawn at random, so
// neither a code nor its place in a sorted list says whose it is, or which lot it's from.
import ./pair { Pair }

// People copy these from packets by hand, so it leaves out 0, 1, I, L and O.
const alphabet = "23456789ABCDEFGHJKMNPQRSTUVWXYZ"
const length = 8

pub data Codes { lab: Text, samples: Pair<Text> }

pub fn draw() -> Codes {
  loop {
    samples = Pair.of(_ => draw_one("S"))
    if samples.a != samples.b { return Codes { lab: draw_one("R"), samples } }
  }
}

fn draw_one(prefix: Str) -> Text {
  var code = "{prefix}-"
  for _ in 0..length { code.push_char(Char(alphabet[Random.below(alphabet.size)])) }
  code
}
