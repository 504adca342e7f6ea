# The body and yoke of a sweater, knitted from the hem up. Widths are in inches, all the way around.
title Fern Yoke Sweater
sizes XS S M L XL
gauge 5.5      # stitches per inch
tolerance 1    # inches either way
adjust 10      # the most stitches to add or remove between two sections

section Ribbing
  width 31 35 39 43 47
  repeat 4
  rows 12

section Lace
  width 32 36 40 44 48
  repeat 11 + 3
  rows 80 84 88 92 96

section Yoke
  width 32 36 40 44 48
  wedges 8
  shrink to 19 20 20 21 22
  rows 36 40 44 48 52
