# Say When to Cut

A full-screen terminal game about sharing a pancake. SPEC.md describes it.
