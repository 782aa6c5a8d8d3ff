# Notes

## Open questions about the spec
- **What is the function behind a Hessian?** I took it to be the gradient. A function that returns one number yields one number a call, so no grouping could recover ten thousand second derivatives from a handful of its calls. Hessians from values alone aren't offered.
- **Does the announced number of calls include the spot check?** I took it that it does. Probing for a pattern isn't included, since its cost depends on what it finds.

## Rules that must always hold
1. In a Jacobian plan, no two inputs in a group affect the same output.
2. In a Hessian plan, no entry is read from an output that another input of the same group also affects, and the matrix is exactly symmetric.
3. Each pattern entry is recovered exactly once.
4. My function is called exactly as often as the plan announced.
5. A failed spot check names the outputs whose patterns appear incomplete, and I can't use that matrix by accident.
6. A pattern holds just the entries that I gave it. Probing finds each input that has a visible slope at my point.
7. I never get a matrix with a NaN or an infinity in it. I'm told which input or output was at fault.
