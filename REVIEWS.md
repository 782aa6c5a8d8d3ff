# Reviews

## 2027-01-09, at 0aac209
Three bugs were found, all through callers that aren't committed. None is in the cutoff.

### What was tried
- 6,000 random gradients with known Hessians, by both kinds of plan, both schemes and both kinds of estimate, with and without a cutoff. All 408,412 careful slopes were within their errors. The calls were as announced, there was no false alarm, the cutoff changed no verdict or step, and probing missed nothing. None of 9,328 patterns that lacked an output's largest slope passed.
- Careful estimates of about 40 functions of one input, at 1,000 points each. A dozen were also tried in F32, rounded to 2 to 6 places, and with declared noise.
- No inputs, no outputs, and inputs from 5e-324 to 1.7e308.
- Careful estimates of 20,000 and 80,000 inputs, with and without given steps. The time grows in proportion. Rounded or constant outputs take three to five times as long.
- Probing for narrow peaks, and the limits that are listed last.

### Bugs
Options are the defaults, and patterns are complete, unless it says otherwise.

**1. A careful estimate gets a smooth, exact function's slope wrong if the function levels off and then moves again.**
- Input: the pulse `tanh(100 * (t - 100)) - tanh(100 * (t - 110))` at `t = 100`.
- Right answer: a slope of 100, within its error (rule 10), and no `:incomplete`, since the pattern has the only input. An ordinary forward estimate gives 99.9999993, and passes. None of README.md's limits applies: there's no kink, noise or inner rounding, and the edge is 1e-4 of the input wide.
- What it did: with `:central`, `matrix()` and `errors()` give **0.171 ± 2.64**, and the check is only `:inconclusive`. Forward, the slope is 0.167 and the check is **`:incomplete([0])`**, so the matrix is withheld for a pattern that can't be mended. With `check_directions: 0` it's 0.167 ± 2.34.
- Also, forward: with 10 in place of the factors of 100, the slope is 0.167 for a true 10, though it's right without the second `tanh`. Two spectral lines, `1 + exp(-(a - 500)^2) + exp(-(a - 553)^2)` at 500.5, get -0.0063 for a true -0.7788. They're `:incomplete` at 998 of 1,000 points from 499 to 501.

**2. If a curve that levels off has rounded or noisy outputs, a careful forward slope is far too small, and outside its error.**
- Input: `a / (a + 0.001)`, rounded to two places, at `a = 0.001`.
- Right answer: 250, within its error. Rule 10 promises that of 99 slopes in 100, "also if its outputs are coarsely rounded or have the noise that I declared". The bend isn't lost in the noise, and the trials show it. From 0.50 at the point, steps of 1.05e-4, 1.87e-4, 3.33e-4 and 5.93e-4 gave 0.52, 0.54, 0.57 and 0.61, and larger ones rose steadily to 0.99.
- What it did: `matrix()` and `errors()` give **4.59 ± 134**. The check is `:inconclusive`, and the step that's returned, 1.5e-8, doesn't move the output. `:central` gives 266 ± 282.
- Also: `exp(-a / 1e-6)` to three places, at 2.3e-6, gets -1.22 ± 47,371 for a true -100,259. These many of 1,000 evenly spaced points were outside their errors, where rule 10 allows 10. The noise is uniform, and declared.

  | Function | Points | 2 places | 3 places | Noise 0.01 | Noise 0.001 |
  |-|-|-|-|-|-|
  | `a / (a + 0.001)` | 0.001 to 0.005 | 1,000 | under 10 | 984 | 88 |
  | `exp(-a / 1e-6)` | 1e-6 to 3e-6 | 934 | 49 | 925 | 156 |
  | `tanh(a - 1000)` | 998 to 1002 | 365 | 100 | 394 | 130 |
  | `exp(-(a - 500)^2)` | 498 to 502 | 249 | 83 | 277 | 101 |

**3. Probing misses a plain slope of 1 along the height of a peak, if that height is 0 and the peak is narrow beside its position.**
- Input: `nudge.jacobian` of the one output `x[0] * exp(-(1.7e9 - x[1])^2) + x[4]`, at `[0, 1.7e9, 0, 0, 0]`. That's a fit that starts from a height of 0, with a Unix time for the peak's position.
- Right answer: slopes of 1 along both `x[0]` and `x[4]`. Rule 6 says that probing finds each input with a visible slope at the point, and nudging `x[0]` alone moves the output by the whole step. It's neither a canceling pair nor one-sided. README.md asks for given steps where an input's scale is far below 1, and here it's 1.
- What it did: the pattern has only `x[4]`, so the slope along `x[0]` reads as 0, and the check is **`:passed`**. With a Julian date of 2459000.5 in place of both 1.7e9s, `x[0]` is missed too, the slope along `x[4]` is 1.9987, and the check is `:inconclusive`.
- Also: take `1 + x[0] * exp(-((t - x[1]) / x[2])^2) + x[3] * exp(-((t - x[4]) / x[5])^2)` at `[0, c, w, 0, c + 30w, w]`, with outputs for `t = c` and `t = c + 30w`. `discover` misses output 0's slope along `x[0]` for 22 of 100 seeds if c is 5000 and w is 0.05, and for all 100 if c is 2459000.5 and w is 1. In the second case, `complete` also finds just one of the two heights.

### Known limits that could hurt, for the owner to decide
README.md or NOTES.md gives each of these, and each was seen.
- **The cutoff clears a slope that's a tie as written.** `100a + 7b` at 0, with steps of 1/1024 and a cutoff of 0.07, gives 100 and 0. The ticket says that a tie isn't slight, and that losing such a slope spoils the solver.
- **The cutoff ignores the inputs' sizes.** `ln(a) + ln(b)` at `[1, 1e7]`, with a cutoff of 1e-6, gives 1 and 0, and passes, though 1% more of either input has the same effect.
- **A slope that's rounded away passes as 0.** `a + ((1e12 + b) - 1e12)` at `[1, 1]` gives 1 and 0, and passes. So does `1e12 + a` with no entries.
- **An inconclusive check still hands over slopes that are all error.** `a + sqrt(b)` at `[1, 0]`, with b left out of the pattern, gives 8193 along a, for a true 1.
- **A careful estimate can be wrong with a small error.** `max(a, 0)` at -0.003 gets 0.97 ± 0.16, where an ordinary one rightly gets 0. `sin(a)` at 1e12 gets -4e-13 ± 9e-11, for a true 0.79. Both are only `:inconclusive`.
