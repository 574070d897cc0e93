# Escorted Visitor Passes

An HTTP service for an office's front desk. SPEC.md says what it's for.
