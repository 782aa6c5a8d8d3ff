// Recovers large sparse Jacobians and Hessians from a handful of function calls, by nudging
// unrelated inputs together.

pub module

import ./src/matrix
import ./src/pattern
import ./src/problem

pub type Entry = pattern.Entry
pub type Matrix = matrix.Matrix
pub type Pattern = pattern.Pattern
pub type Problem = problem.Problem
