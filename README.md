# Best Takes, Fewest Splices
Assembles an audiobook chapter from overlapping retakes. SPEC.md has the brief.
