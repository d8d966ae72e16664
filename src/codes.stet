// The codes that stand for a laboratory and its samples in one round. They're drawn at random, so
// neither a code nor its place in a sorted list says whose it is, or which lot it's from.
import ./pair { Pair }

// People copy these from packets by hand, so it leaves out 0, 1, I, L and O.
const alphabet = "23456789ABCDEFGHJKMNPQRSTUVWXYZ"
const length = 8

pub data Codes { lab: Text, samples: Pair<Text> }

// It isn't told who the codes are for, and has to stay that way.
pub fn draw() -> Codes uses Random {
  claim draw_one("R") returned result.lab
  claim draw_one("S") returned result.samples.a and draw_one("S") returned result.samples.b

  loop {
    samples = Pair.of(_ => draw_one("S"))
    if samples.a != samples.b { return Codes { lab: draw_one("R"), samples } }
  }
}

fn draw_one(prefix: Str) -> Text {
  // After the prefix, each character is drawn afresh from the whole alphabet.
  claim before Random.below(n) { n == alphabet.size }
  claim Random.below.calls.size == 8 and result.size == prefix.size + 9
  claim every at, call in Random.below.calls {
    call.result is some(drawn) and alphabet.get(drawn) == result[prefix.size + 1 + at]
  }

  var code = "{prefix}-"
  for _ in 0..length { code.push_char(Char(alphabet[Random.below(alphabet.size)])) }
  code
}
