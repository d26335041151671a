# A Self-Sufficient Data Embassy

An HTTP service on Postgres that chooses which government records to keep abroad. SPEC.md describes it.
