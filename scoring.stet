// Grades transcribed or recognized text against references with optional and alternative wording.

pub module

part reference, notation, counts, alignment, search, grade, overlap, resampling, comparison, report
part proofs/search

import random
import unicode
