# Shared attribute set interner

A server that takes route updates from collectors, and stores each distinct set of path attributes
once. SPEC.md describes it.
