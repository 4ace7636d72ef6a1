# anybase

A binary-to-text codec for any alphabet. SPEC.md describes it.
