// With only three symbols, random sequences share many prefixes and suffixes.
type Letter = Int where 0 <= it < 3

fn symbols(letters: [Letter]) -> List<Symbol> { letters.map(letter => letter) }

fn prefix_of(trie: Trie, node: Node) -> List<Symbol> {
  if node == root { [] } else { prefix_of(trie, trie.parents[node]) + [trie.labels[node]] }
}

// Returns the longest suffix of the text that some sequence starts with.
fn longest_known_suffix(text: [Symbol], sequences: [List<Symbol>]) -> [Symbol] {
  for start in 0..text.size {
    if sequences.any(sequence => sequence.starts_with(text[start..])) { return text[start..] }
  }

  text[text.size..]
}

test "sequences share the nodes of their common prefixes" {
  trie = Trie.new([[0, 1, 2], [0, 1], [], [0, 2], [0, 1]], 3)
  expect trie.size() == 5
  expect trie.ends == [4, 2, root, 3, 2]
  expect trie.paths == [[1, 2, 4], [1, 2], [], [1, 3], [1, 2]]
}

test "each node has its depth and its longest known suffix" (words: List<List<Letter>>) {
  sequences = words.map(word => symbols(word))
  trie = Trie.new(sequences, 3)
  expect trie.ends.map(end => prefix_of(trie, end)) == sequences
  for node in 1..trie.size() {
    prefix = prefix_of(trie, node)
    expect trie.depths[node] == prefix.size
    expect prefix_of(trie, trie.fallbacks[node]) == longest_known_suffix(prefix[1..], sequences)
  }
}

test "stepping follows a text's longest known suffix" (
  words: List<List<Letter>>,
  letters: List<Letter>,
) {
  sequences = words.map(word => symbols(word))
  text = symbols(letters)
  trie = Trie.new(sequences, 3)
  var node = root
  for at, symbol in text {
    node = trie.step(node, symbol)
    expect prefix_of(trie, node) == longest_known_suffix(text[..at + 1], sequences)
  }

  expect trie.step(node, 3) == root
}

test "an alphabet that's too large for one sort key gives the same trie" {
  // These take more than 128 nodes, and 128 times 2^56 doesn't fit in an Int.
  sequences: List<List<Symbol>> =
    List.filled_by(200, i => List.filled_by(8, digit => i * 31 / 3.pow(digit) % 3))

  small = Trie.new(sequences, 3)
  large = Trie.new(sequences, largest_size)
  expect small.size() > 500
  expect large.paths == small.paths and large.fallbacks == small.fallbacks
}
