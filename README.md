# Magnet Settings Restore

A command that returns accelerator magnets to a saved setup. SPEC.md says what it is for.
