# automation

A Stet package that records a live control over a value's timeline. SPEC.md says what it's for, and NOTES.md has its rules.
