// Measurements from stream gauges that carry their doubts with them.
//
// A Reading is one 32-bit word that holds a number, its decimal places, its kind and its warnings.

pub module

must only panic explicitly

import masks
import parallel

part warnings, word, text, storage, policy, arithmetic, rating, rating_proof, tally, summary
part series, lanes, parse_lines, line_form, print_lines, layout
part fast_arithmetic, fast_scaling, fast_rating, fast_summary, fast_parsing, fast_printing
part arithmetic_proof, lanes_proof, summary_proof, blocks_proof
part text_proof
part printing_proof
part parsing_proof
part print_lines_proof
part line_form_proof
part parse_lines_proof

// A long series is shared among the cores in chunks of this many readings.
const chunk_size = 1 << 15
