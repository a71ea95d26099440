# scoring

A Stet package that grades transcribed or recognized text against references with optional and alternative wording. SPEC.md describes it, and NOTES.md has its rules.
