# slipped

Finds stretches where a column has shifted up or down against the others, and proposes a repair.
