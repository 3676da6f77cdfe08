# deduce

A full-screen editor for natural deduction proofs in first-order logic.
