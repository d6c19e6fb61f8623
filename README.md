# Downloads During a Disaster

An HTTP file service for emergency notices. SPEC.md says what it's for.
