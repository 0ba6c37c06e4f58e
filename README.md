# Everyone Present for the Reading

A relay for remote readings of deeds, which speaks lines of text over TCP. SPEC.md says what it's for, and NOTES.md has its rules.
