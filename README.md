# Magic Constant Prospector

Searches for bit-trick constants that approximate reciprocal roots in an invented 16-bit float.
