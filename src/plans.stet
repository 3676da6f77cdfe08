// A proof that has been found for the hints, and that the student has yet to make.
import ./moves { Move }

// A proof of one goal: a move, and a plan for each goal that it leaves.
pub data Plan { move: Move, branches: List<Plan> = [] }

pub fn Plan.steps(self) -> Int { 1 + @branches.sum(branch => branch.steps()) }
