# Gold Out, Gold Back

A job board for a jeweler's outside artisans, as an HTTP service. SPEC.md describes it.
