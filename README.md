# stitches

A command that solves a knitting pattern's stitch counts for every size, so that ribbing, motifs and
shaping rows all come out even.
