// The ways in which the package refuses its input.

pub type Problem =
  | entry_out_of_range(Int, Int)  // The output and the input.
  | no_such_output(Int)
  | shapes_differ
  | not_square
  | wrong_input_count(Int, Int)  // How many were expected, and how many there were.
  | wrong_output_count(Int, Int)
  | wrong_step_count(Int, Int)
  | input_not_finite(Int)
  | output_not_finite(Int)
  | bad_step(Int)                  // The input.
  | slope_not_finite(Int, Int)     // The output and the input.
  | not_repeatable(Int)            // The output.
  | incomplete_pattern(List<Int>)  // The outputs that the spot check named.

const outputs_to_print = 10

Problem is Shown {
  fn text(self) -> Text {
    match self {
      :entry_out_of_range(output, input) =>
        "output {output} and input {input} aren't both inside the pattern's shape"
      :no_such_output(output) => "the pattern has no output {output}"
      :shapes_differ => "the two patterns have different numbers of inputs or outputs"
      :not_square => "a Hessian's pattern needs as many outputs as inputs"
      :wrong_input_count(expected, found) => "expected {expected} inputs, but got {found}"
      :wrong_output_count(expected, found) =>
        "expected {expected} outputs, but the function returned {found}"
      :wrong_step_count(expected, found) => "expected {expected} steps, but got {found}"
      :input_not_finite(input) => "input {input} isn't finite"
      :output_not_finite(output) => "output {output} isn't finite at or near the point"
      :bad_step(input) => "the step for input {input} doesn't move it to another finite number"
      :slope_not_finite(output, input) =>
        "the slope of output {output} along input {input} is too large for a float"
      :not_repeatable(output) =>
        "output {output} differs by more than the noise between two calls at one point"
      :incomplete_pattern(outputs) => describe_incomplete(outputs)
    }
  }
}

pub fn describe_incomplete(outputs: [Int]) -> Text {
  "the pattern appears incomplete for these outputs: {list_outputs(outputs)}"
}

pub fn list_outputs(outputs: [Int]) -> Text {
  listed = outputs.first_items(outputs_to_print).map(output => "{output}").join(", ")
  unlisted = outputs.size - outputs_to_print
  rest = if unlisted > 0 { " and {unlisted} more" } else { "" }
  "{listed}{rest}"
}
