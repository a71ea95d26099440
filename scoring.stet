// Grades transcribed or recognized text against references with optional and alternative wording.
//
//     references = [Reference.words("(um) a table for [two | 2]")]
//     grade = scoring.grade(references, [scoring.words("a table for to")])
//     Console.print(grade.report())
//
// `Reference.align` grades one output, `grade` a collection, and `compare` two systems. Where
// items share a speaker or a document, use `grade_by_group` and `compare_by_group`. To ignore
// case or punctuation, pass an `Ignoring` both to `Reference.words` and to `words`.

pub module

part reference, notation, scan, builder, splitting, ignoring, wording, tokens
part counts, alignment, search, pairing, token_ids, grade, overlap, groups
part resampling, luck, verdict, comparison, grouped_comparison, report
part proofs/reference, proofs/layout, proofs/grammar, proofs/scan, proofs/expansion
part proofs/endings, proofs/nodes, proofs/builder, proofs/utf8, proofs/splitting, proofs/ignoring
part proofs/search, proofs/pairing, proofs/resampling, proofs/groups

import random
import unicode
