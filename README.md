# Where a Leaper Can Go

`leaper` analyzes an invented board game piece from its jump vectors.
