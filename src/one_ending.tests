// Most tests need just one ending, which is called "e" and permits exit code 0. These write it.
import ./expectation { Output }
import ./syntax

pub fn ending_with(clauses: Str) -> Text { `ending "e" { exit 0 ` + clauses + " }" }

// An ending whose stdout is each of these shapes in turn.
pub fn printing(shapes: Str) -> Text { ending_with("stdout \{ {shapes} }") }

// Reads one shape, as that of a whole stream.
pub fn output_of(shape: Str) -> Output { syntax.parse(ending_with("stdout {shape}"))[0].stdout }
