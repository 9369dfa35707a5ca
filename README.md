# drain

Finds out which code drains a battery. SPEC.md says what it's for, and NOTES.md has its rules.
