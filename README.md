# Spare pieces from opened boxes

An HTTP service, on Postgres, that fills a board game studio's missing-piece requests from spares
and opened copies. SPEC.md has the brief, and NOTES.md the rules.
