# Shelter Photo Day Sorter

An HTTP service that sorts a photo day's pictures by animal. SPEC.md has the brief.
