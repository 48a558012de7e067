# Joint Calibration Tables

A TCP server where engineers tune shared lookup tables together. SPEC.md has the brief, and NOTES.md
the rules.
