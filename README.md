# Which Beat Was That

A cleanup queue for finger-tapping experiments. SPEC.md describes it.
