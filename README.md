# samplers
A Stet package that turns a density function into a table that draws from it.
