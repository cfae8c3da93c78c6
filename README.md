# Three Heaps Under Radiation

A space probe simulator that measures how much random heap placement helps three voting replicas.
SPEC.md describes it, and NOTES.md has the rules that it must keep.
