# Accessible Readings on Time

An HTTP service on Postgres that fills blind students' reading orders chapter by chapter. SPEC.md has the brief.
