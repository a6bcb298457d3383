// A trie of sequences with Aho-Corasick's fallback links. Every node stands for a prefix of some
// sequence, so one pass over a text finds the sequences inside it, and those that begin where it
// ends.

part lemmas/trie

import ./limits { largest_size }
import ./text { has_suffix, occurs_at, suffix_of_suffix }

// An item, as a number from 0 up. Equal items have equal symbols.
pub type Symbol = Size

// Nodes are numbered level by level, so a node comes after its parent and its fallback.
pub type Node = Size

// The node of the empty prefix.
pub const root: Node = 0

pub type Trie {
  // The node of each whole sequence. Equal sequences have the same one.
  pub readonly ends: List<Node>,

  // For each sequence, the node that each of its symbols leads to.
  pub readonly paths: List<List<Node>>,
  pub readonly parents: List<Node>,
  pub readonly depths: List<Size>,

  // For each node, the longest proper suffix of its prefix that's also a node.
  pub readonly fallbacks: List<Node>,

  // The symbol that leads to each node from its parent.
  labels: List<Symbol>,

  // Node n's children are first_children[n]..first_children[n + 1], in order of their labels.
  first_children: List<Node>,

  // The prefix that each node stands for.
  words: ProofOnly<List<List<Symbol>>>,
}

// A sequence on its way down the trie: the node that it has reached, and its next symbol.
data Walker { sequence: Size, node: Node, symbol: Symbol }

pub fn Trie.new(sequences: [List<Symbol>], symbol_count: Size) -> Trie {
  proved require has_symbols_below(sequences, symbol_count)
  claim never panics
  claim terminates
  claim result.is_valid() and result.has_paths() and result.sequences() == sequences

  var trie = Trie {
    ends: [],
    paths: sequences.map(sequence => List.filled(sequence.size, root)),
    parents: [root],
    depths: [0],
    fallbacks: [root],
    labels: [0],
    first_children: [],
    words: proof_only([[]]),
  }

  trie.add_nodes(sequences, symbol_count)
  trie.ends = trie.paths.map(path => path.last() else root)
  trie.first_children = index_children(trie.parents)
  trie.link_fallbacks()
  trie
}

pub fn Trie.size(self) -> Size { @parents.size }

// Returns the deepest node that a text ends with, given its last symbol and the same for the text
// before that.
pub fn Trie.step(self, from: Node, symbol: Symbol) -> Node {
  proved require @can_step() and from < @fallbacks.size
  claim never panics
  claim terminates
  claim @is_deepest(result, @word(from) + [symbol])

  var node = from
  loop {
    invariant node <= from and may_continue(@words, @parents, @labels, node, from, symbol)
    decreases node

    if @child(node, symbol) is some(child) {
      proof child_is_deepest(self, node, from, child)
      return child
    }

    if node == root {
      proof root_is_deepest(self, from, symbol)
      return root
    }

    node = @fallbacks[node]
  }
}

fn Trie.child(self, node: Node, symbol: Symbol) -> Node? {
  proved require @can_step() and node < @size()
  claim never panics
  claim terminates
  claim if result is some(child) {
    root < child < @size() and @parents[child] == node and @labels[child] == symbol
  }

  claim if result is none {
    every child in 1..@size() { @parents[child] != node or @labels[child] != symbol }
  }

  first = @first_children[node]
  labels = @labels[first..@first_children[node + 1]]
  at = labels.partition_point(label => label < symbol)
  if at < labels.size and labels[at] == symbol { first + at } else { none }
}

// Adds a level at a time. Sorting a level puts each node's children side by side, which saves a
// hash table of edges.
fn Trie.add_nodes(edit self, sequences: [List<Symbol>], symbol_count: Size) {
  proved require has_symbols_below(sequences, symbol_count) and @is_tree() and @size() == 1
  proved require has_paths(@words, @paths, sequences, 0)
  claim never panics
  claim terminates
  claim @is_tree() and has_paths(@words, @paths, sequences, Int.max_value())
  claim @fallbacks == old @fallbacks

  var walkers = List.filled_by(sequences.size, i => Walker { sequence: i, node: root, symbol: 0 })
  var depth: Size = 0
  while not walkers.is_empty() {
    // Every sequence that reaches this depth has a walker, at the node of its prefix.
    invariant have_walked(@words, walkers, sequences, depth)
      and leave_none_out(walkers, sequences, depth)
    decreases largest_size - depth

    read_symbols(edit walkers, sequences, depth, @words)
    sort_walkers(
      edit walkers,
      @size(),
      symbol_count,
      proof_only(sequences),
      proof_only(depth),
      @words,
    )
    @add_level(edit walkers, depth, proof_only(sequences))
    depth += 1
  }
}

// Drops the walkers whose sequences end at this depth, and gives the others their next symbols.
fn read_symbols(
  edit walkers: List<Walker>,
  sequences: [List<Symbol>],
  depth: Size,
  words: ProofOnly<List<List<Symbol>>>,
) {
  proved require have_walked(words, walkers, sequences, depth)
    and leave_none_out(walkers, sequences, depth)
  claim never panics
  claim terminates
  claim are_ready(words, walkers, sequences, depth)
    and leave_none_out(walkers, sequences, depth + 1)

  walkers.retain(walker => sequences[walker.sequence].size > depth)
  spec kept = walkers
  prove leave_none_out(kept, sequences, depth + 1)
  for at, edit walker in walkers {
    invariant walkers.size == kept.size
    invariant every k in 0..kept.size {
      walkers[k].sequence == kept[k].sequence and walkers[k].node == kept[k].node
    }

    invariant every k in 0..at { walkers[k].symbol == sequences[kept[k].sequence][depth] }

    walker.symbol = sequences[walker.sequence][depth]
  }
}

// Sorts by node, and then by symbol. One number is the faster key, and only billions of different
// items can make it too large.
fn sort_walkers(
  edit walkers: List<Walker>,
  node_count: Size,
  symbol_count: Size,
  sequences: ProofOnly<List<List<Symbol>>>,
  depth: ProofOnly<Size>,
  words: ProofOnly<List<List<Symbol>>>,
) {
  proved require has_symbols_below(sequences, symbol_count) and words.size == node_count
  proved require are_ready(words, walkers, sequences, depth)
    and leave_none_out(walkers, sequences, depth + 1)
  claim never panics
  claim terminates
  claim are_ready(words, walkers, sequences, depth)
    and leave_none_out(walkers, sequences, depth + 1)
  claim are_in_order(walkers)

  if node_count.checked_mul(symbol_count) is none {
    walkers.sort_by(walker => (walker.node, walker.symbol))
  } else {
    prove every walker in walkers {
      walker.node * symbol_count + walker.symbol < node_count * symbol_count
    }

    walkers.sort_by_int(walker => walker.node * symbol_count + walker.symbol)
  }
}

// Moves each walker down to a node of the next level, which it adds if it's the first to get there.
fn Trie.add_level(
  edit self,
  edit walkers: List<Walker>,
  depth: Size,
  sequences: ProofOnly<List<List<Symbol>>>,
) {
  proved require @is_tree() and @depths[@size() - 1] <= depth
  proved require has_paths(@words, @paths, sequences, depth)
  proved require are_ready(@words, walkers, sequences, depth) and are_in_order(walkers)
  proved require leave_none_out(walkers, sequences, depth + 1)
  claim never panics
  claim terminates
  claim @is_tree() and @depths[@size() - 1] <= depth + 1 and @fallbacks == old @fallbacks
  claim has_paths(@words, @paths, sequences, depth + 1)
  claim have_walked(@words, walkers, sequences, depth + 1)
  claim leave_none_out(walkers, sequences, depth + 1)

  spec ready = walkers
  spec known = @words
  for at, edit walker in walkers {
    invariant known.size <= @words.size
      and every node in 0..known.size { @words[node] == known[node] }
    invariant if at > 0 {
      @size() > 1
        and @parents[@size() - 1] == ready[at - 1].node
        and @labels[@size() - 1] == ready[at - 1].symbol
    }

    invariant has_paths(@words, @paths, sequences, depth)
    invariant every k in 0..at {
      stands_for(@words, walkers[k].node, sequences[ready[k].sequence], depth + 1)
        and stands_for(
          @words,
          @paths[ready[k].sequence][depth],
          sequences[ready[k].sequence],
          depth + 1,
        )
    }

    prove stands_for(@words, walker.node, sequences[walker.sequence], depth)
    last = @size() - 1
    if at == 0 or @parents[last] != walker.node or @labels[last] != walker.symbol {
      proof tree_grows(@words, @parents, @labels, @depths, walker.node, walker.symbol, depth)
      @parents.push(walker.node)
      @labels.push(walker.symbol)
      @depths.push(depth + 1)
      @words = proof_only(@words + [@words[walker.node] + [walker.symbol]])
    }

    proof last_stands_for(@words, @parents, @labels, @depths, sequences[walker.sequence], depth)
    walker.node = @size() - 1
    @paths[walker.sequence][depth] = walker.node
  }
}

// Returns where each node's children start, and then where the last one's end.
fn index_children(parents: [Node]) -> List<Node> {
  proved require parents.size > 0 and every node in 1..parents.size { parents[node] < node }
  proved require every later in 1..parents.size {
    every node in 1..later { parents[node] <= parents[later] }
  }

  claim never panics
  claim terminates
  claim is_index(result, parents)

  var firsts = List<Node>()
  for node in 1..parents.size { firsts.grow_to(parents[node] + 1, node) }
  firsts.grow_to(parents.size + 1, parents.size)
  firsts
}

fn Trie.link_fallbacks(edit self) {
  proved require @is_tree() and is_index(@first_children, @parents) and @fallbacks == [root]
  claim never panics
  claim terminates
  claim @is_valid()
  claim identical(self, Trie { ..old self, fallbacks: @fallbacks })

  for node in 1..@size() {
    // A step from a shallower node only needs the fallbacks that are already there.
    invariant @fallbacks.size == node and @can_step()

    parent = @parents[node]
    fallback = if parent == root { root } else { @step(@fallbacks[parent], @labels[node]) }
    proof fallback_follows(self, node, fallback)
    @fallbacks.push(fallback)
  }
}

// The claims above, and other modules' claims, are written in terms of these definitions.

pub spec fn has_symbols_below(sequences: [[Int]], count: Int) -> Bool {
  every sequence in sequences {
    every symbol in sequence { symbol < count }
  }
}

// The prefix that a node stands for.
pub spec fn Trie.word(self, node: Int) -> [Int] {
  if 0 <= node < @words.size { @words[node] } else { [] }
}

// Whether a node is the deepest one that a text ends with.
pub spec fn Trie.is_deepest(self, node: Int, text: [Int]) -> Bool { is_deepest(@words, node, text) }

// Whether the nodes make a tree, and each has its children and its fallback.
pub spec fn Trie.is_valid(self) -> Bool { @can_step() and @fallbacks.size == @size() }

// The symbols of one of the sequences that the trie was made from.
pub spec fn Trie.sequence(self, i: Int) -> [Int] { @word(@ends.get(i) else root) }

pub spec fn Trie.sequences(self) -> [[Int]] {
  opaque

  claim result.size == @ends.size and every i, sequence in result { sequence == @sequence(i) }

  range_list(0, @ends.size).map(i => @sequence(i))
}

// Whether each sequence's path has the nodes of its prefixes.
pub spec fn Trie.has_paths(self) -> Bool {
  @paths.size == @ends.size and every i, path in @paths {
    @ends[i] < @size()
      and path.size == @sequence(i).size
      and every at, node in path { node < @size() and @word(node) == @sequence(i)[..at + 1] }
  }
}
