# splicesheet

Traces optical fibers through closures and splitters, prints color-coded splice sheets and loss
budgets, and finds doubly assigned or stranded fibers.
