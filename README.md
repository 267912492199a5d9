# erosion

A Stet package that ages a height grid by running water over it. SPEC.md describes it.
