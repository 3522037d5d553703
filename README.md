# buildcheck

Compares each computer's detected parts with its order. SPEC.md has the brief.
