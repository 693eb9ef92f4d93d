# From Tally Sheets to Seats

An HTTP service, on Postgres, that totals verified polling station sheets and awards district and national balancing seats. SPEC.md is the brief, and NOTES.md has the rules.
