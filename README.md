# A griot family's engagements

An HTTP service that books a family of praise singers and historians for ceremonies. SPEC.md describes it.
