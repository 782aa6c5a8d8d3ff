// The ways in which the package refuses its input.

pub type Problem = entry_out_of_range(Int, Int) | shapes_differ | not_square

Problem is Shown {
  fn text(self) -> Text {
    match self {
      :entry_out_of_range(output, input) =>
        "the pattern has no output {output} with an input {input}"
      :shapes_differ => "the two patterns have different numbers of inputs or outputs"
      :not_square => "a Hessian's pattern needs as many outputs as inputs"
    }
  }
}
