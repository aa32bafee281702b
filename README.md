# flowpack
Packs network connection summaries into a few bytes each. SPEC.md describes it.
