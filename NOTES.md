# Notes

## Open questions about the spec
- **Is rule 9 meant to cover a missed slope that moves nothing in the check?** I took it that it isn't. `1e12 + x[0]` with no entries returns just what a constant would, and a constant with no entries has to pass. So does a term that's rounded away inside the function, or a slope on the side of a kink that the check doesn't visit. Only other points could show those, and the check's points and calls are fixed.

## Rules that must always hold
1. In a Jacobian plan, no two inputs in a group affect the same output.
2. In a Hessian plan, no entry is read from an output that another input of the same group also affects, and the matrix is exactly symmetric.
3. Each pattern entry is recovered exactly once.
4. My function is called exactly as often as the plan announced. That includes the spot check, but not probing.
5. A failed spot check names the outputs whose patterns appear incomplete, and I can't use that matrix by accident.
6. A pattern holds just the entries that I gave it. Probing finds each input that has a visible slope at my point, except that it may miss a canceling pair or a one-sided slope by chance, at README.md's rates.
7. I never get a matrix with a NaN or an infinity in it. I'm told which input or output was at fault.
8. The spot check says when it couldn't tell. An output is inconclusive if the check could well have overlooked a missed slope as large as that output's largest, along any input, even if its row lists every input. One whose slopes are all 0 is inconclusive, unless it has no entries and never moved in the check.
9. With two or more directions, a pattern that lacks a slope as large as its output's largest gets `:passed` at most one time in 20.

## Other rules
- The function behind a Hessian is its gradient. Hessians from values alone aren't offered.
- Declared noise doesn't choose the steps. Where it swamps them, the verdict is `:inconclusive`.
- The spot check takes two calls for each direction, or three with `:central`, and no more. The false alarms that README.md lists are its limits.
- A bad point or step is refused before the function is called. A step is bad if it's too small to move its input both up and down, or if two of them would overflow it. Probing takes a random share of each step, as little as a quarter, from the point and from one close by, and refuses the step if such a share is bad.
- An output that isn't finite at any point that's tried ends the estimate or the probing, even if the pattern gives it no entries.
- Probing refuses a function whose outputs at one point differ by more than twice the declared noise, since they'd seem to depend on everything.
- The verdict is `:incomplete` if any output appears so, and then names only those. Otherwise it's `:inconclusive` if any output is, and else `:passed`. Outputs are named in increasing order.
- The spot check's tolerance is measured at the smallest step of any input, so one tiny step makes it stricter for every output, and can make them all inconclusive.
- An output that stands still during the spot check appears incomplete if slopes that were mirrored to it say that it should move. Slopes that were read from that output itself are put down to coarse rounding, so in a Jacobian it's at worst inconclusive. One that bends, and moves far less in the check than for its groups, is treated in the same way.
- An output appears incomplete if the spot check's own arithmetic gives a NaN, as it can in a Hessian whose steps are over 1e308 times apart.
- The same function, point and options give the same answer. The random numbers come only from the seed, which is 0 unless it's given.
- A Hessian's matrix has both triangles. Its diagonal isn't added to the pattern for you.
- Planning passes over the pattern about once for each group. So a Jacobian with an output that depends on every input takes quadratic time to plan, as it does to estimate.
- An input that no output depends on is still nudged, with the first group.
- `Matrix.get` outside the matrix's shape, a product with a vector of the wrong size, and a negative size, tolerance or noise are the caller's mistakes, and panic.
- The message for an incomplete pattern or an inconclusive check lists its first ten outputs. The failure or the verdict itself holds them all.
