# eartag

A list decoder for worn ear tags. SPEC.md says what it's for, and NOTES.md has its rules.
