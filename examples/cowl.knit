title Fern Cowl
sizes Short Long
gauge 5.5      # stitches per inch
tolerance 0.5  # inches either way
adjust 4       # the most stitches to add or remove between two sections

section Edge
  width 22 44
  repeat 4
  rows 6

section Lace
  width 22.5 44.5
  repeat 11 + 3
  rows 30 24
