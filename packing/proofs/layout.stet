// Why chains never run into one another.

part of layout

spec fn Draft.is_valid(self, chains: [Chain]) -> Bool {
  @starts.size == chains.size
    and chains.size > 0
    and @starts[0] == 0
    and @text.size == @size
    and every i, start in @starts {
      if start is some(at) {
        occurs_at(@text, chains[i].text, at) and chains[i].phase.allows(at)
      }
    }
}

// Whether every chain that had a start still has one.
spec fn Draft.extends(self, before: Draft) -> Bool {
  @starts.size == before.starts.size and every i, start in before.starts {
    if start is not none { @starts[i] is not none }
  }
}

proof fn text_grows(draft: Draft, chains: [Chain], padding: [Int], more: [Int]) {
  require draft.is_valid(chains)
  claim occurs_at(draft.text + padding + more, more, draft.size + padding.size)
  claim every i, start in draft.starts {
    if start is some(at) { occurs_at(draft.text + padding + more, chains[i].text, at) }
  } by {
    if start is some(at) {
      occurs_in_longer(draft.text, padding, chains[i].text, at)
      occurs_in_longer(draft.text + padding, more, chains[i].text, at)
    }
  }

  occurs_at_end(draft.text + padding, more)
}
