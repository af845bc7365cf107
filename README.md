# fractal
A Stet package that builds fractals from sets of shrinking maps.
