# Mend the Size Runs

An HTTP service, on Postgres, that moves leftover clothing between stores to complete their runs of
sizes. SPEC.md is the brief, and NOTES.md has the rules.
