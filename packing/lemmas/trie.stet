// Why the trie is built correctly, and why stepping through it misses nothing.

part of trie

// Each node's word is its parent's and one more symbol. Nodes are in order of their depths, then
// their parents, and then their labels, so no two have the same word.
spec fn is_tree(words: [[Int]], parents: [Int], labels: [Int], depths: [Int]) -> Bool {
  opaque

  claim if result {
    words.size > 0
      and parents.size == words.size
      and labels.size == words.size
      and depths.size == words.size
      and words[0].size == 0
      and parents[0] == 0
      and (every node in 0..words.size { depths[node] == words[node].size })
      and every node in 1..words.size { 0 <= parents[node] < node and depths[node] > 0 }
  }

  words.size > 0
    and parents.size == words.size
    and labels.size == words.size
    and depths.size == words.size
    and words[0].size == 0
    and parents[0] == 0
    and (every node in 0..words.size { depths[node] == words[node].size })
    and (every node in 1..words.size {
      0 <= parents[node] < node and words[node] == words[parents[node]] + [labels[node]]
    })
    and every later in 1..words.size {
      every node in 1..later {
        depths[node] <= depths[later]
          and parents[node] <= parents[later]
          and (parents[node] < parents[later] or labels[node] < labels[later])
      }
    }
}

spec fn Trie.is_tree(self) -> Bool { is_tree(@words, @parents, @labels, @depths) }

// Whether a node's word is the first `depth` symbols of a sequence.
spec fn stands_for(words: [[Int]], node: Int, sequence: [Int], depth: Int) -> Bool {
  0 <= node < words.size and 0 <= depth <= sequence.size and words[node] == sequence[..depth]
}

// Whether the paths are right as far as this depth.
spec fn has_paths(words: [[Int]], paths: [[Int]], sequences: [[Int]], depth: Int) -> Bool {
  paths.size == sequences.size and every i in 0..paths.size {
    paths[i].size == sequences[i].size and every at in 0..min(depth, paths[i].size) {
      stands_for(words, paths[i][at], sequences[i], at + 1)
    }
  }
}

spec fn have_walked(words: [[Int]], walkers: [Walker], sequences: [[Int]], depth: Int) -> Bool {
  every walker in walkers {
    walker.sequence < sequences.size
      and stands_for(words, walker.node, sequences[walker.sequence], depth)
  }
}

spec fn are_ready(words: [[Int]], walkers: [Walker], sequences: [[Int]], depth: Int) -> Bool {
  every walker in walkers {
    walker.sequence < sequences.size
      and stands_for(words, walker.node, sequences[walker.sequence], depth)
      and depth < sequences[walker.sequence].size
      and walker.symbol == sequences[walker.sequence][depth]
  }
}

// Whether each sequence that's long enough to reach this depth has a walker.
spec fn leave_none_out(walkers: [Walker], sequences: [[Int]], depth: Int) -> Bool {
  every i in 0..sequences.size {
    if sequences[i].size >= depth {
      any walker in walkers { walker.sequence == i }
    }
  }
}

spec fn are_in_order(walkers: [Walker]) -> Bool {
  every k in 1..walkers.size {
    walkers[k - 1].node < walkers[k].node
      or (walkers[k - 1].node == walkers[k].node and walkers[k - 1].symbol <= walkers[k].symbol)
  }
}

proof fn tree_grows(
  words: [[Int]],
  parents: [Int],
  labels: [Int],
  depths: [Int],
  parent: Int,
  label: Int,
  depth: Int,
) {
  spec last = words.size - 1

  require is_tree(words, parents, labels, depths), 0 <= parent < words.size
  require is_tree(words, parents, labels, depths)
    and 0 <= parent < words.size
    and depths[parent] == depth
    and depths[last] <= depth + 1
    and (depths[last] <= depth
      or parents[last] < parent
      or (parents[last] == parent and labels[last] < label))

  claim is_tree(
    words + [words[parent] + [label]],
    parents + [parent],
    labels + [label],
    depths + [depth + 1],
  )
}

proof fn last_stands_for(
  words: [[Int]],
  parents: [Int],
  labels: [Int],
  depths: [Int],
  sequence: [Int],
  depth: Int,
) {
  spec last = words.size - 1

  require is_tree(words, parents, labels, depths)
    and last > 0
    and 0 <= depth < sequence.size
    and stands_for(words, parents[last], sequence, depth)
    and labels[last] == sequence[depth]

  claim stands_for(words, last, sequence, depth + 1)
}

// Whether `first` divides the nodes whose parents come before this one from the rest.
spec fn is_first_child(parents: [Int], parent: Int, first: Int) -> Bool {
  1 <= first <= parents.size
    and (first == 1 or parents[first - 1] < parent)
    and (first == parents.size or parents[first] >= parent)
}

spec fn is_index(firsts: [Int], parents: [Int]) -> Bool {
  opaque

  firsts.size == parents.size + 1
    and every parent in 0..firsts.size { is_first_child(parents, parent, firsts[parent]) }
}

// Whether a node is the last, and so the deepest, whose word a text ends with.
spec fn is_deepest(words: [[Int]], node: Int, text: [Int]) -> Bool {
  opaque

  claim if result { 0 <= node < words.size and has_suffix(text, words[node]) }

  0 <= node < words.size
    and has_suffix(text, words[node])
    and every other in node + 1..words.size { not has_suffix(text, words[other]) }
}

spec fn is_fallback(words: [[Int]], node: Int, fallback: Int) -> Bool {
  opaque

  claim if result {
    0 <= fallback < node < words.size and has_suffix(words[node], words[fallback])
  }

  0 <= fallback < node < words.size
    and has_suffix(words[node], words[fallback])
    and every other in fallback + 1..node { not has_suffix(words[node], words[other]) }
}

// Whether the trie is finished, apart from the fallbacks of its last nodes.
spec fn Trie.can_step(self) -> Bool {
  @is_tree()
    and is_index(@first_children, @parents)
    and 0 < @fallbacks.size <= @size()
    and @fallbacks[0] == root
    and every node in 1..@fallbacks.size { is_fallback(@words, node, @fallbacks[node]) }
}

pub proof fn words_differ(trie: Trie, node: Int, later: Int) {
  require trie.is_tree(), 0 <= node < later < trie.size()
  decreases later
  claim trie.words[node] != trie.words[later]

  if node > root {
    if trie.parents[node] < trie.parents[later] {
      words_differ(trie, trie.parents[node], trie.parents[later])
    }
  }
}

// Of two nodes that a text ends with, the later one is deeper, and ends with the other.
pub proof fn suffixes_nest(trie: Trie, text: [Int], node: Int, later: Int) {
  require trie.is_tree()
    and 0 <= node <= later < trie.size()
    and has_suffix(text, trie.words[node])
    and has_suffix(text, trie.words[later])
  claim has_suffix(trie.words[later], trie.words[node])
  claim node == later or trie.words[node].size < trie.words[later].size

  spec short = trie.words[node]
  spec long = trie.words[later]
  if node < later and short.size == long.size { words_differ(trie, node, later) }
}

pub proof fn suffix_comes_first(trie: Trie, node: Int, suffix: Int) {
  require trie.is_tree() and 0 <= node < trie.size() and 0 <= suffix < trie.size()
  claim if has_suffix(trie.words[node], trie.words[suffix]) { suffix <= node }

  if has_suffix(trie.words[node], trie.words[suffix]) and suffix > node {
    suffixes_nest(trie, trie.words[node], node, suffix)
  }
}

// Whether `from` ends with this node, and with no deeper one that has a child for the symbol.
spec fn may_continue(
  words: [[Int]],
  parents: [Int],
  labels: [Int],
  node: Int,
  from: Int,
  symbol: Int,
) -> Bool {
  0 <= node <= from < words.size
    and parents.size == words.size
    and labels.size == words.size
    and has_suffix(words[from], words[node])
    and every child in 1..words.size {
      if labels[child] == symbol and node < parents[child] <= from {
        not has_suffix(words[from], words[parents[child]])
      }
    }
}

// A text that has grown by a symbol ends with a node if it ended with that node's parent.
proof fn ends_with_child(trie: Trie, text: [Int], symbol: Int, child: Int) {
  require trie.is_tree(), 0 < child < trie.size()
  claim has_suffix(text + [symbol], trie.words[child])
    == (has_suffix(text, trie.words[trie.parents[child]]) and trie.labels[child] == symbol)
}

proof fn child_is_deepest(trie: Trie, node: Int, from: Int, child: Int) {
  require trie.is_tree()
    and 0 < child < trie.size()
    and trie.parents[child] == node
    and may_continue(trie.words, trie.parents, trie.labels, node, from, trie.labels[child])
  claim is_deepest(trie.words, child, trie.words[from] + [trie.labels[child]])

  spec symbol = trie.labels[child]
  prove every other in child + 1..trie.size() {
    not has_suffix(trie.words[from] + [symbol], trie.words[other])
  } by {
    suffix_comes_first(trie, from, trie.parents[other])
  }
}

proof fn root_is_deepest(trie: Trie, from: Int, symbol: Int) {
  require trie.is_tree()
    and may_continue(trie.words, trie.parents, trie.labels, root, from, symbol)
    and every child in 1..trie.size() {
      trie.parents[child] != root or trie.labels[child] != symbol
    }

  claim is_deepest(trie.words, root, trie.words[from] + [symbol])

  prove every other in 1..trie.size() {
    not has_suffix(trie.words[from] + [symbol], trie.words[other])
  } by {
    suffix_comes_first(trie, from, trie.parents[other])
  }
}

proof fn fallback_follows(trie: Trie, node: Int, fallback: Int) {
  require trie.can_step()
    and 0 < node < trie.size()
    and trie.fallbacks.size == node
    and if trie.parents[node] == root {
      fallback == root
    } else {
      trie.is_deepest(fallback, trie.word(trie.fallbacks[trie.parents[node]]) + [trie.labels[node]])
    }

  claim is_fallback(trie.words, node, fallback)

  spec parent = trie.parents[node]
  spec symbol = trie.labels[node]
  if parent == root {} else {
    spec from = trie.fallbacks[parent]
    suffixes_nest(trie, trie.words[parent], from, parent)

    // A longer suffix would have a parent that's a longer suffix of this node's parent.
    prove every other in fallback + 1..node {
      not has_suffix(trie.words[node], trie.words[other])
    } by {
      ends_with_child(trie, trie.words[parent], symbol, other)
      if has_suffix(trie.words[node], trie.words[other]) {
        suffixes_nest(trie, trie.words[parent], trie.parents[other], from)
      }
    }
  }
}

pub proof fn fallback_is_next(trie: Trie, text: [Int], node: Int) {
  require trie.can_step() and 0 < node < trie.fallbacks.size and has_suffix(text, trie.word(node))
  claim trie.fallbacks[node] < node and has_suffix(text, trie.word(trie.fallbacks[node]))
  claim every other in trie.fallbacks[node] + 1..node { not has_suffix(text, trie.word(other)) }
}

pub proof fn node_is_its_deepest(trie: Trie, node: Int) {
  require trie.is_valid(), 0 <= node < trie.size()
  claim trie.is_deepest(node, trie.word(node))

  prove every other in node + 1..trie.size() {
    not has_suffix(trie.words[node], trie.words[other])
  } by {
    suffix_comes_first(trie, node, other)
  }
}

// To step from a text's deepest node is to step from the whole text.
pub proof fn step_follows_text(trie: Trie, text: [Int], from: Int, symbol: Int, node: Int) {
  require trie.is_valid(),
    trie.is_deepest(from, text),
    trie.is_deepest(node, trie.word(from) + [symbol])
  claim trie.is_deepest(node, text + [symbol])

  suffix_of_suffix(text + [symbol], trie.words[from] + [symbol], trie.words[node])
}

pub proof fn parent_is_prefix(trie: Trie, node: Int) {
  require trie.is_valid(), 0 < node < trie.size()
  claim trie.parents[node] < node and trie.depths[trie.parents[node]] == trie.depths[node] - 1
  claim occurs_at(trie.word(node), trie.word(trie.parents[node]), 0)
}

pub proof fn equal_sequences_end_alike(trie: Trie) {
  require trie.is_valid(), trie.has_paths()
  claim every i, end in trie.ends {
    every j, other in trie.ends {
      if trie.sequence(i) == trie.sequence(j) { end == other }
    }
  }

  prove every end in trie.ends { trie.is_deepest(end, trie.word(end)) } by {
    node_is_its_deepest(trie, end)
  }
}
