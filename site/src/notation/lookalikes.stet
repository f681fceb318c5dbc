// Finds a node such as aSb, which looks like a textbook's rule for words but is read as one node.
import ./compiler { BareNode, Grammar }
import ./syntax { Notes }

// Of those that the grammar uses, this is the one that's written first.
pub fn first_in(notes: Notes, grammar: Grammar) -> BareNode? {
  claim if result is some(found) {
    grammar.bare_nodes.has(found) and looks_like_a_word(notes, found)
  }

  claim every node in grammar.bare_nodes {
    if looks_like_a_word(notes, node) {
      result is some(found) and found.span.start <= node.span.start
    }
  }

  grammar.bare_nodes
    .filter(node => notes.definitions.any(definition => node.name.contains(definition.name)))
    .min_by(node => node.span.start)
}

spec fn looks_like_a_word(notes: Notes, node: BareNode) -> Bool {
  any definition in notes.definitions { node.name.contains(definition.name) }
}
