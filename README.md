# Catch Up in Few Bytes

An HTTP message board for a field team with a weak connection. SPEC.md describes it.
