# Carousel station barrier

A TCP line server that simulates a screen-printing carousel. SPEC.md describes it.
