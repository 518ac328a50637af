# Quotes Taken in Parts

An HTTP service on Postgres, where customers order gradually from a quote. SPEC.md describes it.
