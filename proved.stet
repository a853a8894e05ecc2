// This file is only here for its proofs, and the package's users can't import it.

import ./graph { Edge, Graph }

pub data OutOfNumbers {}

// A function that takes a closure is proved for the closures that the package gives it. This one
// can return any numbers, and can fail at any point.
pub fn shuffle_by(edit subject: Graph, attempts: Size, take numbers: List<Int>) fails OutOfNumbers {
  claim subject.degrees == old subject.degrees
  claim every edge: Edge {
    if (old subject).is_frozen(edge) { subject.has(edge) and subject.is_frozen(edge) }
  }

  claim if (old subject).is_kept_connected() {
    subject.is_kept_connected() and subject.is_connected()
  }

  _ = subject.shuffle(attempts, _ => numbers.pop() else fail OutOfNumbers {})
}
