// A trie of sequences with Aho-Corasick's fallback links. Every node stands for a prefix of some
// sequence, so one pass over a text finds the sequences inside it, and those that begin where it
// ends.

// An item, as a number from 0 up. Equal items have equal symbols.
pub type Symbol = Size

// Nodes are numbered level by level, so a node comes after its parent and its fallback.
pub type Node = Size

// The node of the empty prefix.
pub const root: Node = 0

pub type Trie {
  // The node of each whole sequence. Equal sequences have the same one.
  pub readonly ends: List<Node>,

  // For each sequence, the node that each of its symbols leads to.
  pub readonly paths: List<List<Node>>,
  pub readonly parents: List<Node>,
  pub readonly depths: List<Size>,

  // For each node, the longest proper suffix of its prefix that's also a node.
  pub readonly fallbacks: List<Node>,

  // The symbol that leads to each node from its parent.
  labels: List<Symbol>,

  // Node n's children are first_children[n]..first_children[n + 1], in order of their labels.
  first_children: List<Node>,
}

// A sequence on its way down the trie: the node that it has reached, and its next symbol.
data Walker { sequence: Size, node: Node, symbol: Symbol }

// Every symbol in the sequences has to be less than `symbol_count`.
pub fn Trie.new(sequences: [List<Symbol>], symbol_count: Size) -> Trie {
  var trie = Trie {
    ends: List.filled(sequences.size, root),
    paths: sequences.map(sequence => List.filled(sequence.size, root)),
    parents: [root],
    depths: [0],
    fallbacks: [root],
    labels: [0],
    first_children: [],
  }

  trie.add_nodes(sequences, symbol_count)
  trie.index_children()
  trie.link_fallbacks()
  trie
}

pub fn Trie.size(self) -> Size { @parents.size }

// Returns the deepest node that a text ends with, given its last symbol and the same for the text
// before that.
pub fn Trie.step(self, from: Node, symbol: Symbol) -> Node {
  var node = from
  loop {
    if @child(node, symbol) is some(child) { return child }
    if node == root { return root }
    node = @fallbacks[node]
  }
}

fn Trie.child(self, node: Node, symbol: Symbol) -> Node? {
  first = @first_children[node]
  labels = @labels[first..@first_children[node + 1]]
  at = labels.partition_point(label => label < symbol)
  if at < labels.size and labels[at] == symbol { first + at } else { none }
}

// Adds a level at a time. Sorting a level puts each node's children side by side, which saves a
// hash table of edges.
fn Trie.add_nodes(edit self, sequences: [List<Symbol>], symbol_count: Size) {
  var walkers = List.filled_by(sequences.size, i => Walker { sequence: i, node: root, symbol: 0 })
  var depth = 0
  while not walkers.is_empty() {
    walkers.retain(walker => sequences[walker.sequence].size > depth)
    for edit walker in walkers { walker.symbol = sequences[walker.sequence][depth] }
    walkers.sort_by_int(walker => walker.node * symbol_count + walker.symbol)

    depth += 1
    for at, edit walker in walkers {
      last = @size() - 1
      if at == 0 or @parents[last] != walker.node or @labels[last] != walker.symbol {
        @parents.push(walker.node)
        @labels.push(walker.symbol)
        @depths.push(depth)
      }

      walker.node = @size() - 1
      @ends[walker.sequence] = walker.node
      @paths[walker.sequence][depth - 1] = walker.node
    }
  }
}

fn Trie.index_children(edit self) {
  for node in 1..@size() { @first_children.grow_to(@parents[node] + 1, node) }
  @first_children.grow_to(@size() + 1, @size())
}

fn Trie.link_fallbacks(edit self) {
  for node in 1..@size() {
    parent = @parents[node]
    @fallbacks.push(if parent == root { root } else { @step(@fallbacks[parent], @labels[node]) })
  }
}
