# Turnaround desk

An HTTP service where an airport's ground staff coordinate the work on an aircraft between its
arrival and its departure. SPEC.md is the brief, and NOTES.md has the rules.
