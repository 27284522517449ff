# Owner-approved firmware downgrade

An HTTP service on Postgres that lets one device go back to older firmware, once its owner has approved. SPEC.md describes it, and NOTES.md has its rules.
