// What the scripts share.
import random

pub type Words = List<List<Int>>

pub data Wrong { shape: Text, problem: Text }

pub Wrong is Shown {
  fn text(self) -> LogLine { "{@shape}: {@problem}" }
}

pub fn random_words(seed: u64, count: Int, letters: Int, shortest: Int, longest: Int) -> Words {
  var rng = random.new(seed)
  List.filled_by(count, _ => {
    List.filled_by(shortest + rng.below(longest - shortest + 1), _ => rng.below(letters))
  })
}
