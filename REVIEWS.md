# Reviews
Bugs 1 to 5 have since been fixed, within README.md's limits. Bugs 6 and 7 are open.

## 2027-01-09, at 0aac209
Three bugs were found, all through callers that aren't committed. None is in the cutoff.

### What was tried
- 6,000 random gradients with known Hessians, by both kinds of plan, both schemes and both kinds of estimate, with and without a cutoff. All 408,412 careful slopes were within their errors. The calls were as announced, there was no false alarm, the cutoff changed no verdict or step, and probing missed nothing. None of 9,328 patterns that lacked an output's largest slope passed.
- Careful estimates of about 40 functions of one input, at 1,000 points each. A dozen were also tried in F32, rounded to 2 to 6 places, and with declared noise.
- No inputs, no outputs, and inputs from 5e-324 to 1.7e308.
- Careful estimates of 20,000 and 80,000 inputs, with and without given steps. The time grows in proportion. Rounded or constant outputs take three to five times as long.
- Probing for narrow peaks, and the limits that are listed last.

### Bugs
Options are the defaults, and patterns are complete, unless it says otherwise.

**1. A careful estimate gets a smooth, exact function's slope wrong if the function levels off and then moves again.**
- Input: the pulse `tanh(100 * (t - 100)) - tanh(100 * (t - 110))` at `t = 100`.
- Right answer: a slope of 100, within its error (rule 10), and no `:incomplete`, since the pattern has the only input. An ordinary forward estimate gives 99.9999993, and passes. None of README.md's limits applies: there's no kink, noise or inner rounding, and the edge is 1e-4 of the input wide.
- What it did: with `:central`, `matrix()` and `errors()` give **0.171 ± 2.64**, and the check is only `:inconclusive`. Forward, the slope is 0.167 and the check is **`:incomplete([0])`**, so the matrix is withheld for a pattern that can't be mended. With `check_directions: 0` it's 0.167 ± 2.34.
- Also, forward: with 10 in place of the factors of 100, the slope is 0.167 for a true 10, though it's right without the second `tanh`. Two spectral lines, `1 + exp(-(a - 500)^2) + exp(-(a - 553)^2)` at 500.5, get -0.0063 for a true -0.7788. They're `:incomplete` at 998 of 1,000 points from 499 to 501.

**2. If a curve that levels off has rounded or noisy outputs, a careful forward slope is far too small, and outside its error.**
- Input: `a / (a + 0.001)`, rounded to two places, at `a = 0.001`.
- Right answer: 250, within its error. Rule 10 promises that of 99 slopes in 100, "also if its outputs are coarsely rounded or have the noise that I declared". The bend isn't lost in the noise, and the trials show it. From 0.50 at the point, steps of 1.05e-4, 1.87e-4, 3.33e-4 and 5.93e-4 gave 0.52, 0.54, 0.57 and 0.61, and larger ones rose steadily to 0.99.
- What it did: `matrix()` and `errors()` give **4.59 ± 134**. The check is `:inconclusive`, and the step that's returned, 1.5e-8, doesn't move the output. `:central` gives 266 ± 282.
- Also: `exp(-a / 1e-6)` to three places, at 2.3e-6, gets -1.22 ± 47,371 for a true -100,259. These many of 1,000 evenly spaced points were outside their errors, where rule 10 allows 10. The noise is uniform, and declared.

  | Function | Points | 2 places | 3 places | Noise 0.01 | Noise 0.001 |
  |-|-|-|-|-|-|
  | `a / (a + 0.001)` | 0.001 to 0.005 | 1,000 | under 10 | 984 | 88 |
  | `exp(-a / 1e-6)` | 1e-6 to 3e-6 | 934 | 49 | 925 | 156 |
  | `tanh(a - 1000)` | 998 to 1002 | 365 | 100 | 394 | 130 |
  | `exp(-(a - 500)^2)` | 498 to 502 | 249 | 83 | 277 | 101 |

**3. Probing misses a plain slope of 1 along the height of a peak, if that height is 0 and the peak is narrow beside its position.**
- Input: `nudge.jacobian` of the one output `x[0] * exp(-(1.7e9 - x[1])^2) + x[4]`, at `[0, 1.7e9, 0, 0, 0]`. That's a fit that starts from a height of 0, with a Unix time for the peak's position.
- Right answer: slopes of 1 along both `x[0]` and `x[4]`. Rule 6 says that probing finds each input with a visible slope at the point, and nudging `x[0]` alone moves the output by the whole step. It's neither a canceling pair nor one-sided. README.md asks for given steps where an input's scale is far below 1, and here it's 1.
- What it did: the pattern has only `x[4]`, so the slope along `x[0]` reads as 0, and the check is **`:passed`**. With a Julian date of 2459000.5 in place of both 1.7e9s, `x[0]` is missed too, the slope along `x[4]` is 1.9987, and the check is `:inconclusive`.
- Also: take `1 + x[0] * exp(-((t - x[1]) / x[2])^2) + x[3] * exp(-((t - x[4]) / x[5])^2)` at `[0, c, w, 0, c + 30w, w]`, with outputs for `t = c` and `t = c + 30w`. `discover` misses output 0's slope along `x[0]` for 22 of 100 seeds if c is 5000 and w is 0.05, and for all 100 if c is 2459000.5 and w is 1. In the second case, `complete` also finds just one of the two heights.

### Known limits that could hurt, for the owner to decide
README.md or NOTES.md gives each of these, and each was seen.
- **The cutoff clears a slope that's a tie as written.** `100a + 7b` at 0, with steps of 1/1024 and a cutoff of 0.07, gives 100 and 0. The ticket says that a tie isn't slight, and that losing such a slope spoils the solver.
- **The cutoff ignores the inputs' sizes.** `ln(a) + ln(b)` at `[1, 1e7]`, with a cutoff of 1e-6, gives 1 and 0, and passes, though 1% more of either input has the same effect.
- **A slope that's rounded away passes as 0.** `a + ((1e12 + b) - 1e12)` at `[1, 1]` gives 1 and 0, and passes. So does `1e12 + a` with no entries.
- **An inconclusive check still hands over slopes that are all error.** `a + sqrt(b)` at `[1, 0]`, with b left out of the pattern, gives 8193 along a, for a true 1.
- **A careful estimate can be wrong with a small error.** `max(a, 0)` at -0.003 gets 0.97 ± 0.16, where an ordinary one rightly gets 0. `sin(a)` at 1e12 gets -4e-13 ± 9e-11, for a true 0.79. Both are only `:inconclusive`.

## 2027-01-09, at 148632e
This second review looked where the first didn't, and found four more bugs, through a project that imports the package and isn't committed. The code hasn't changed, so bugs 1 to 3 are still open.

### What was tried
- Probing at switches, ties and kinks, with 1,000 seeds each, followed by the spot check and `complete`. That found bugs 4 and 5.
- False alarms in ordinary estimates, on 200,000 outputs of each of 19 functions, in five ranges and both schemes, and on chains of springs at rest. That found bugs 6 and 7.
- Careful estimates of nine functions of up to 20 inputs, with default steps and given ones from 0.01 to 1e-11, and outputs that were exact, F32, rounded or noisy. Each run that succeeded had at least 99 slopes in 100 within their errors, leaving out outputs that were a constant 0, and none raised a false alarm.
- Planning for bands, meshes, trees, hubs, and random and dense patterns, of up to 8 million entries. None took over 3 s. No Hessian plan had more groups than the Jacobian's, there or in 20,000 small patterns.
- Probing a band of a million inputs, 100,000 scattered rows, and a dense row and column of 20,000. The calls were as README.md says, and the slowest took 10 s.

### Bugs
Options are the defaults, unless it says otherwise.

**4. Probing misses a plain slope of 1 along an input that a switch selects, if the switch is at or near its threshold and its two sides are equal.**
- Input: `nudge.jacobian` of the one output `if x[1] > 0 { x[4] } else { x[0] }`, at `[1, 0, 1, 1, 1]`. That's an upwind choice, in a uniform state at rest.
- Right answer: a slope of 1 along `x[0]`, and 0 along `x[4]`. Nudging `x[0]` alone, either way, moves the output by the whole step, so rule 6 says that it's found. Nudging `x[4]` alone does nothing.
- What it did: the pattern has only `x[4]`. The slopes are **0 along `x[0]` and 1 along `x[4]`, and the check is `:passed`**. That held for all 1,000 seeds.
- Also: with `x[1]` at -1e-5, the function is linear around the point, and a full pattern gets the right slopes and passes. Probing still misses `x[0]` for every seed. The check is then `:incomplete`, but `complete` never finds `x[0]` either. In a chain of 999 such outputs, 499 lose their only slope. Unlike bug 3, this needs no large input.

**5. Probing misses a one-sided slope nearly always, and not at README.md's rates, unless the kink's two sides are evenly matched.**
- Input: `nudge.jacobian` of `max(x[0] - x[1] - x[2], 0) + x[4]`, at five zeros. That's a shortfall against two supplies.
- Right answer: a pattern with `x[0]`, whose forward slope is 1. Rule 6 only allows a miss "by chance, at README.md's rates", which are one in 5 for a lone kink, and one in 80 if probing searches again.
- What it did: the pattern has only `x[4]`, so the slope along `x[0]` reads as 0, and the check is **`:passed`**. It's missed for 914 of 1,000 seeds, and 879 of those pass. In one function with 1,000 such kinks at 0, it's missed in 753, where `max(a - b, 0)` is missed in 14.
- Also, of 1,000 seeds: `max(a - 2b, 0)` at 0 is missed for 796. `max(a - 4b, 0)` at 0, and `max(a - b + 99, 0)` at `[1, 100]`, are missed for all of them, and always pass.

**6. With `:central`, the spot check calls a complete pattern incomplete for a smooth function of a difference, at its minimum.**
- Input: 10,000 Morse bond energies `(1 - exp(x[i] - x[i + 1]))^2`, with rows `[i, i + 1]` and `:central`, at 10,001 zeros.
- Right answer: slopes of about 0, and `:inconclusive`, as the forward scheme gives. README.md allows about one false alarm in a million, or 2 in 10,000 where a power is flat, and NOTES.md says that those are the limits.
- What it did: it's **`:incomplete` for 40 outputs** (295, 434, 691 and so on), so `matrix()` fails, though every slope is within 4e-11 of the truth. `complete` finds nothing to add.
- Also: the exact polynomial `d^2 + d^3`, with `d = x[i + 1] - x[i]`, fails for each of 100 seeds, at 3 outputs in 1,000. Steps of 1e-7 don't mend it. One output, `(a - b)^2 + (a - b)^3` at `[0, 0]`, is `:incomplete` with `seed: 241`.

**7. The spot check calls a complete pattern incomplete, for up to one output in 20, if one term is rounded inside the function and another input's isn't.**
- Input: the weighted logistic loss `b * ln(1 + exp(-a))` at `[30, 1]`, with both entries and `:central`.
- Right answer: no `:incomplete`, since the pattern has every input. README.md gives one in a million for changes that are mostly rounding. It lists inner rounding as a way to miss a slope, or to fool a careful estimate, but not as a false alarm in an ordinary one.
- What it did: it's **`:incomplete([0])`**, so `matrix()` fails for a pattern that can't be mended.
- Also: these many of 10,000 outputs were named, each with its own `a` and `b`, with `b` at 1 and `a` evenly spaced. Each count that isn't 0 was above 0 for all of 100 seeds.

  | Function | a | Forward | `:central` |
  |-|-|-|-|
  | `b * ln(1 + exp(-a))` | 0 to 40 | 18 | 43 |
  | `b * (1 - tanh(a))` | 0 to 20 | 15 | 53 |
  | `F64(F32(a)) + b` | 0 to 1 | 159 | 0 |
  | `(1e8 + a) - 1e8 + b` | 0 to 1 | 467 | 0 |

### Known limits that could hurt, for the owner to decide
README.md or NOTES.md gives each of these, and each was seen.
- **A careful estimate is no way round bug 7's logistic loss.** It's `:incomplete` at `[34, 1]` in both schemes. Forward, it names 1,038 of those 10,000 outputs, where an ordinary estimate names 18.
- **A careful estimate can fail on steps that it chose itself.** `ln(1 - sum(x))` in F32, with 200 inputs of 0.0045 and `:central`, fails with "output 0 isn't finite at or near the point", though the sum is 0.1 from the edge. To three places, it does so with 20 inputs of 0.045.
- **The largest float isn't cut down as a step.** Rule 12 says that a given step is cut down and not refused, but `-F64.max_value()`, given just to set the sign, is a bad step. -1e300 works.
