# Each glyph has a width, and then its ink in a lower band and an upper one.
GLYPH T 600 250..350 0..600
GLYPH o 500 20..480 -
GLYPH e 480 20..460 -
GLYPH l 250 50..200 50..200
GLYPH f 300 50..200 50..380
GLYPH f_f 560 50..460 50..640
GLYPH space 250

CHAR T T
CHAR o o
CHAR e e
CHAR l l
CHAR f f
CHAR U+0020 space

JOIN f f = f_f

GROUP SECOND @round o e
KERN T @round -80
KERN T o -120
