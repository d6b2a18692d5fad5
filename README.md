# patchy
A Stet package for adaptive cluster sampling. SPEC.md says what it's for, and NOTES.md has its rules.
