// The libraries in golden/, which earlier builds wrote. Beside each is what that build made of its
// proofs. Never change those files. If a later build can save something new, add another pair.
//
// 1. The first build wrote this, apart from the white space.
// 2. It has the moves that came with identity. The two proofs that are "used before" are as the
//    build before that saved them, when a function letter stood only for itself.
// 3. A step has been taken back in each proof, and those that stay need each kind of remnant.
// 4. A lemma's letter is answered where x is a constant, before a question's variables got primes.
// 5. The same letter is answered with a primed variable.

const files = embed "golden/"

pub const golden_count = files.size / 2

pub fn golden_library(number: Int) -> Text { contents("library-{number}.json") }

pub fn golden_goals(number: Int) -> Text { contents("library-{number}.txt") }

fn contents(wanted: Str) -> Text {
  (_, bytes) = files.first_where(((name, _)) => name == wanted) else panic("there's no {wanted}")
  bytes.utf8() else panic("{wanted} isn't text")
}
