# Which Cattle Ran Together

Infers cattle groups from the ear tag readers at water troughs. SPEC.md says what it has to do.
