# Empty pet crates abroad

An HTTP service on Postgres that follows travel crates on one-way pet moves. SPEC.md says what it's for.
