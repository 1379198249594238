// Measurements from stream gauges that carry their doubts with them.
//
// A Reading is one 32-bit word that holds a number, its decimal places, its kind and its warnings.

pub module

must only panic explicitly

import masks
import parallel

// The types, and the plain code that decides every answer.
part warnings, word, text, storage, policy, arithmetic, rating, history, tally, summary

// The calls on a whole series, and the fast paths.
part series, chunks, lanes, parse_lines, line_form, print_lines, layout
part fast_arithmetic, fast_scaling, fast_rating, fast_summary, fast_parsing, fast_printing
part fast_history, batches, drift, fast_cutoff, flow_words, bands, quarters

// What's promised to users, and the terms that it's stated in. proved.stet has an index.
part promises/terms, promises/ratings, promises/histories, promises/summaries, promises/texts

// The lemmas that show that the plain code keeps those promises.
part proofs/rating_proof, proofs/history_proof, proofs/summary_proof, proofs/text_proof

// The lemmas that show that the fast paths give the plain code's answers.
part proofs/arithmetic_proof, proofs/lanes_proof, proofs/blocks_proof, proofs/bands_proof
part proofs/printing_proof, proofs/print_lines_proof
part proofs/parsing_proof, proofs/line_form_proof, proofs/parse_lines_proof
