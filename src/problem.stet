// The ways in which the package refuses its input.

pub type Problem =
  | entry_out_of_range(Int, Int)  // The output and the input.
  | shapes_differ
  | not_square
  | slope_not_finite(Int, Int)  // The output and the input.

Problem is Shown {
  fn text(self) -> Text {
    match self {
      :entry_out_of_range(output, input) =>
        "output {output} and input {input} aren't both inside the pattern's shape"
      :shapes_differ => "the two patterns have different numbers of inputs or outputs"
      :not_square => "a Hessian's pattern needs as many outputs as inputs"
      :slope_not_finite(output, input) =>
        "the slope of output {output} along input {input} is too large for a float"
    }
  }
}
