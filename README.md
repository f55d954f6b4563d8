# iceberg

A hash table whose entries never move, as a Stet package. SPEC.md describes it.
