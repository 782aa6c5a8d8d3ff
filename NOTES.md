# Notes

## Open questions about the spec
None.

## Rules that must always hold
1. In a Jacobian plan, no two inputs in a group affect the same output.
2. In a Hessian plan, no entry is read from an output that another input of the same group also affects. The matrix is exactly symmetric, and so are a careful estimate's errors.
3. Each pattern entry is recovered exactly once.
4. My function is called exactly as often as the plan announced. That includes the spot check, but not probing. A careful estimate announces its own count, of at most 50 for each group, one at the point and the spot check's.
5. A failed spot check names the outputs whose patterns appear incomplete, and I can't use that matrix, or its errors, by accident.
6. A pattern holds just the entries that I gave it.
7. With up to 16 inputs, probing and mending never miss an input whose nudge alone visibly moves an output, whatever the seed. That nudge is its whole probing step, taken from the point, and it's visible if the output changes by more than twice the declared noise. With more inputs, they may miss one by chance, at README.md's rates.
8. I never get a matrix, of slopes or of errors, with a NaN or an infinity in it. I'm told which input or output was at fault.
9. The spot check says when it couldn't tell. An output is inconclusive if the check could well have overlooked a missed slope as large as that output's largest, along any input, even if its row lists every input. So with two or more directions, a pattern that lacks such a slope gets `:passed` at most one time in 20, unless that slope moves nothing in the check. An output whose slopes are all 0 is inconclusive, unless it has no entries and never moved in the check.
10. For a smooth function with a complete pattern, at least 99 in 100 of a careful estimate's slopes are within their errors of the truth, also if its outputs are coarsely rounded or have the noise that I declared. That holds if it levels off, or levels off and moves again, far from my point, and an exact function's errors then stay small. An error needn't allow for what no trial can show. Nor does this cover a term that's rounded inside my function, or a bend that's only some tens of times as high as the rounding or noise. README.md gives those limits.
11. An error is never negative. A slope that never settles as the step shrinks gets an error at least as large as itself, unless its drift is lost in the noise.
12. A careful estimate moves no input by more than a fifth of its size, or by 0.2 if it's smaller than 1, or by more than two of the steps that I gave. A larger step that I give is cut down to that fifth, but one that would overflow its input is refused. Only the central scheme moves an input against its step's sign. The steps that it returns keep the signs of mine, and an ordinary estimate by the same plan, at the same point, accepts them.
13. The cutoff only ever clears a slight slope: one whose size is less than the cutoff times that of its output's largest. A tie isn't slight, and with the default of 0 nothing is. It has no effect on any other slope, the matrix's pattern and order, the calls, the outputs, the verdict or the steps that are found.

## Other rules
- The same function, point and options give the same answer. The random numbers come only from the seed, which is 0 unless it's given.
- A bad point or step is refused before the function is called, by a careful estimate just as by an ordinary one. A step is bad if it's too small to move its input both up and down, or if two of them would overflow it. Probing takes a random share of each step, as little as a quarter, from the point and from one close by, and refuses the step if such a share is bad.
- An output that isn't finite at any point that's tried ends the estimate or the probing, even if the pattern gives it no entries. The exception is a careful estimate's trial step, which is only ruled out for that output. An entry that's left with fewer than three steps fails the estimate, as `:slope_not_finite` if it was just its slope that overflowed.
- Probing refuses a function whose outputs at one point differ by more than twice the declared noise, since they'd seem to depend on everything.
- Above 16 inputs, probing searches by blocks twice, and four more times if the second search finds anything new. It then nudges random quarters of the inputs, which takes 257 calls if that finds nothing.
- `Matrix.get` outside the matrix's shape, a product with a vector of the wrong size, a negative size, tolerance or noise, and a cutoff that isn't from 0 to 1 are the caller's mistakes, and panic.
- A Hessian's matrix has both triangles.
- An input that no output depends on is still nudged, with the first group.
- Planning passes over the pattern about once for each group. So a Jacobian with an output that depends on every input takes quadratic time to plan, as it does to estimate.
- The spot check takes two calls for each direction, or three with `:central`.
- The spot check's tolerance is measured at the smallest step of any input, so one tiny step makes it stricter for every output.
- An output that stands still during the spot check appears incomplete if slopes that were mirrored to it say that it should move. Slopes that were read from that output itself are put down to coarse rounding, so in a Jacobian it's at worst inconclusive. One that bends, and moves far less in the check than for its groups, is treated in the same way.
- An output appears incomplete if the spot check's own arithmetic gives a NaN, as it can in a Hessian whose steps are over 1e308 times apart.
- The message for an incomplete pattern or an inconclusive check lists its first ten outputs. The failure or the verdict itself holds them all.
- A careful estimate tries 50 steps for each group, or 25 each way with `:central`. They shrink in equal ratios, from nearly a fifth of each input (or of 1, if it's smaller) to 1e-13 of the same, or of the input itself if that's under 0.001.
- Each entry takes the step with the least error. That's three times the curvature that its neighbors show, or that sets it apart from any smaller step, plus four times the output's noise over the step. The noise is what I declared plus the output's rounding, or what its trials show, whichever is more.
- An input keeps its default or given step if that suits all its entries, to about 6 digits (8 with `:central`) or else as well as any step does. Otherwise it gets the nearest that does, and if its outputs want different steps, the smaller. Slopes of 0 have no say.
- The steps that a careful estimate returns stay below the largest that it tried, and the largest at which an entry was finite, since the spot check goes beyond them. So a given step comes back smaller, unless it's only a float or two wide.
- An error that would overflow is the largest float, and one for a slope that isn't 0 is never under 1e-12 of it. If a given step is so tiny that there aren't three different floats to try, the slope's error is at least as large as itself.
- The cutoff times the largest slope is rounded as any product of floats is. So 1 beside 10 ties with a cutoff of 0.1, but 7 beside 100 is slight with one of 0.07, whose float is a little larger.
