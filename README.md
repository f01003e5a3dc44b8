# cellar

A solver for a pushing puzzle with rolling barrels. SPEC.md describes it.
