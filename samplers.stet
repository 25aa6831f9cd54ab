// Turns a density function into a table that draws from it.

pub module
