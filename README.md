# The Committee Reshuffle

An HTTP service on Postgres for a whip's office. SPEC.md says what it's for.
