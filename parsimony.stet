// Finds the family trees that explain a set of variants with the fewest changes.

pub module
