// Sleeves that are joined or split, and then the sizes that they make impossible.
import server/scenarios
import ../main { abbreviations, abbreviations_with_ssk, expect_run }

test "a sweater is knitted from the hem up" with scenarios {
  input = """
    sizes S M
    gauge 5
    tolerance 0.5
    adjust 4
    section Hem
      width 32 36
      repeat 4
      rows 10
    section Body
      width 32 36.4
      repeat 11 + 7
      rows 80
    sleeve Cuff
      width 9.5 10.5
      repeat 4
      rows 12
    sleeve Taper
      width 10.4 11.2
      wedges 2
      grow to 12 12.4
      rows 40 42
    section Yoke
      join 8 10
      width 49.6 54.4
      wedges 8
      shrink to 45 48
      rows 6
    """

  expect_run(input, 0, """
    Stitches            S              M
    Hem                 160 (32 in)    180 (36 in)
    Body                161 (32.2 in)  183 (36.6 in)
    Yoke                248 (49.6 in)  272 (54.4 in)
    Yoke (end)          224 (44.8 in)  240 (48 in)
    Sleeve Cuff         48 (9.6 in)    52 (10.4 in)
    Sleeve Taper        52 (10.4 in)   56 (11.2 in)
    Sleeve Taper (end)  60 (12 in)     64 (12.8 in)

    Size S, sleeves (make 2)
      Cast on 48 sts.
      Sleeve Cuff
        Rows 1-12: work the 4-st repeat 12 times. (48 sts)
      Sleeve Taper
        Row 13: k5, kfb, (k11, kfb) 3 times, k6. (52 sts)
        Rows 14-17: k52. (52 sts)
        Row 18: (k25, kfb) 2 times. (54 sts)
        Rows 19-27: k54. (54 sts)
        Row 28: (k26, kfb) 2 times. (56 sts)
        Rows 29-37: k56. (56 sts)
        Row 38: (k27, kfb) 2 times. (58 sts)
        Rows 39-47: k58. (58 sts)
        Row 48: (k28, kfb) 2 times. (60 sts)
        Rows 49-53: k60. (60 sts)
      Hold 8 sts for the underarm (4 before the round's start and 4 after), and set 52 sts aside.

    Size S
      Cast on 160 sts.
      Hem
        Rows 1-10: work the 4-st repeat 40 times. (160 sts)
      Body
        Row 11: k79, kfb, k80. (161 sts)
        Rows 12-91: work the 11-st repeat 14 times, then 7 sts more. (161 sts)
      Yoke
        Row 92: k72, hold 8, k52 from a sleeve, k73, hold 8, k52 from a sleeve. (249 sts)
        Row 93: k123, k2tog, k124. (248 sts)
        Row 94: (k29, k2tog) 8 times. (240 sts)
        Row 95: k240. (240 sts)
        Row 96: (k28, k2tog) 8 times. (232 sts)
        Row 97: k232. (232 sts)
        Row 98: (k27, k2tog) 8 times. (224 sts)
        Row 99: k224. (224 sts)
      Bind off 224 sts.
      Graft 8 sts at each underarm.

    Size M, sleeves (make 2)
      Cast on 52 sts.
      Sleeve Cuff
        Rows 1-12: work the 4-st repeat 13 times. (52 sts)
      Sleeve Taper
        Row 13: k6, kfb, (k12, kfb) 3 times, k6. (56 sts)
        Rows 14-18: k56. (56 sts)
        Row 19: (k27, kfb) 2 times. (58 sts)
        Rows 20-28: k58. (58 sts)
        Row 29: (k28, kfb) 2 times. (60 sts)
        Rows 30-39: k60. (60 sts)
        Row 40: (k29, kfb) 2 times. (62 sts)
        Rows 41-49: k62. (62 sts)
        Row 50: (k30, kfb) 2 times. (64 sts)
        Rows 51-55: k64. (64 sts)
      Hold 10 sts for the underarm (5 before the round's start and 5 after), and set 54 sts aside.

    Size M
      Cast on 180 sts.
      Hem
        Rows 1-10: work the 4-st repeat 45 times. (180 sts)
      Body
        Row 11: k29, kfb, (k59, kfb) 2 times, k30. (183 sts)
        Rows 12-91: work the 11-st repeat 16 times, then 7 sts more. (183 sts)
      Yoke
        Row 92: k81, hold 10, k54 from a sleeve, k82, hold 10, k54 from a sleeve. (271 sts)
        Row 93: k135, kfb, k135. (272 sts)
        Row 94: (k32, k2tog) 8 times. (264 sts)
        Row 95: k264. (264 sts)
        Row 96: (k31, k2tog) 8 times. (256 sts)
        Row 97: (k30, k2tog) 8 times. (248 sts)
        Row 98: k248. (248 sts)
        Row 99: (k29, k2tog) 8 times. (240 sts)
      Bind off 240 sts.
      Graft 10 sts at each underarm.

    {abbreviations}

    """)
}

test "a sweater is knitted from the neck down" with scenarios {
  input = """
    sizes S M
    gauge 5
    tolerance 0.4
    adjust 3
    section Yoke
      width 45 48
      wedges 8
      grow to 49.6 56
      rows 6
    section Body
      split 8
      width 32 36.4
      repeat 11 + 7
      rows 80
    section Ribbing
      width 32 36.6
      repeat 4
      rows 10
    sleeve Arm
      width 12 13
      rows 70 74
    sleeve Ribbing
      width 11.5 12.5
      repeat 4
      rows 12
    """

  expect_run(input, 0, """
    Stitches        S              M
    Yoke            224 (44.8 in)  240 (48 in)
    Yoke (end)      248 (49.6 in)  280 (56 in)
    Body            161 (32.2 in)  183 (36.6 in)
    Ribbing         160 (32 in)    184 (36.8 in)
    Sleeve Arm      59 (11.8 in)   65 (13 in)
    Sleeve Ribbing  56 (11.2 in)   64 (12.8 in)

    Size S
      Cast on 224 sts.
      Yoke
        Row 1: (k27, kfb) 8 times. (232 sts)
        Row 2: k232. (232 sts)
        Row 3: (k28, kfb) 8 times. (240 sts)
        Row 4: k240. (240 sts)
        Row 5: (k29, kfb) 8 times. (248 sts)
        Row 6: k248. (248 sts)
      Body
        Row 7: k73, hold 51, cast on 8, k73, hold 51, cast on 8. (162 sts)
        Row 8: k80, k2tog, k80. (161 sts)
        Rows 9-88: work the 11-st repeat 14 times, then 7 sts more. (161 sts)
      Ribbing
        Row 89: k79, k2tog, k80. (160 sts)
        Rows 90-99: work the 4-st repeat 40 times. (160 sts)
      Bind off 160 sts.

    Size S, sleeves (make 2)
      Take 51 sts off hold, and pick up 8 sts at the underarm (4 before the round's start and 4 after).
      Sleeve Arm
        Rows 1-70: k59. (59 sts)
      Sleeve Ribbing
        Row 71: k9, k2tog, k17, k2tog, k18, k2tog, k9. (56 sts)
        Rows 72-83: work the 4-st repeat 14 times. (56 sts)
      Bind off 56 sts.

    Size M
      Cast on 240 sts.
      Yoke
        Row 1: (k29, kfb) 8 times. (248 sts)
        Row 2: (k30, kfb) 8 times. (256 sts)
        Row 3: (k31, kfb) 8 times. (264 sts)
        Row 4: k264. (264 sts)
        Row 5: (k32, kfb) 8 times. (272 sts)
        Row 6: (k33, kfb) 8 times. (280 sts)
      Body
        Row 7: k83, hold 57, cast on 8, k83, hold 57, cast on 8. (182 sts)
        Row 8: k90, kfb, k91. (183 sts)
        Rows 9-88: work the 11-st repeat 16 times, then 7 sts more. (183 sts)
      Ribbing
        Row 89: k91, kfb, k91. (184 sts)
        Rows 90-99: work the 4-st repeat 46 times. (184 sts)
      Bind off 184 sts.

    Size M, sleeves (make 2)
      Take 57 sts off hold, and pick up 8 sts at the underarm (4 before the round's start and 4 after).
      Sleeve Arm
        Rows 1-74: k65. (65 sts)
      Sleeve Ribbing
        Row 75: k31, k2tog, k32. (64 sts)
        Rows 76-87: work the 4-st repeat 16 times. (64 sts)
      Bind off 64 sts.

    {abbreviations}

    """)
}

test "a sleeve is widened so that the yoke's motif comes out even" with scenarios {
  input = """
    sizes One
    gauge 5
    tolerance 0.8
    sleeve Arm
      width 11.4
      rows 60
    section Body
      width 32.2
      repeat 11 + 7
      rows 80
    section Yoke
      join 8
      width 50
      repeat 12 + 9
      rows 20
    """

  expect_run(input, 0, """
    Stitches    One
    Body        161 (32.2 in)
    Yoke        249 (49.8 in)
    Sleeve Arm  60 (12 in)

    Size One, sleeves (make 2)
      Cast on 60 sts.
      Sleeve Arm
        Rows 1-60: k60. (60 sts)
      Hold 8 sts for the underarm (4 before the round's start and 4 after), and set 52 sts aside.

    Size One
      Cast on 161 sts.
      Body
        Rows 1-80: work the 11-st repeat 14 times, then 7 sts more. (161 sts)
      Yoke
        Row 81: k72, hold 8, k52 from a sleeve, k73, hold 8, k52 from a sleeve. (249 sts)
        Rows 82-101: work the 12-st repeat 20 times, then 9 sts more. (249 sts)
      Bind off 249 sts.
      Graft 8 sts at each underarm.

    {abbreviations}

    """)
}

test "a smaller size takes a wider body, to leave room for a larger one's sleeve" with scenarios {
  input = """
    sizes S M
    gauge 4
    tolerance 0
    section Body
      width 34.25 36
      tolerance 1 0
      repeat 4
      rows 50
    section Yoke
      join 4
      width 50 51.5
      rows 20
    sleeve Arm
      width 10 9.75
      tolerance 0.5 0
      rows 40
    """

  expect_run(input, 0, """
    Stitches    S            M
    Body        140 (35 in)  144 (36 in)
    Yoke        200 (50 in)  206 (51.5 in)
    Sleeve Arm  38 (9.5 in)  39 (9.75 in)

    Size S, sleeves (make 2)
      Cast on 38 sts.
      Sleeve Arm
        Rows 1-40: k38. (38 sts)
      Hold 4 sts for the underarm (2 before the round's start and 2 after), and set 34 sts aside.

    Size S
      Cast on 140 sts.
      Body
        Rows 1-50: work the 4-st repeat 35 times. (140 sts)
      Yoke
        Row 51: k66, hold 4, k34 from a sleeve, k66, hold 4, k34 from a sleeve. (200 sts)
        Rows 52-71: k200. (200 sts)
      Bind off 200 sts.
      Graft 4 sts at each underarm.

    Size M, sleeves (make 2)
      Cast on 39 sts.
      Sleeve Arm
        Rows 1-40: k39. (39 sts)
      Hold 4 sts for the underarm (2 before the round's start and 2 after), and set 35 sts aside.

    Size M
      Cast on 144 sts.
      Body
        Rows 1-50: work the 4-st repeat 36 times. (144 sts)
      Yoke
        Row 51: k68, hold 4, k35 from a sleeve, k68, hold 4, k35 from a sleeve. (206 sts)
        Rows 52-71: k206. (206 sts)
      Bind off 206 sts.
      Graft 4 sts at each underarm.

    {abbreviations}

    """)
}

test "a sleeve that's picked up starts its round at the underarm's middle" with scenarios {
  input = """
    sizes S M
    gauge 5
    tolerance 0

    section Yoke
      width 52.8 57.6
      rows 2

    section Body
      split 8 7
      width 35.2 38
      rows 2

    sleeve Arm
      width 12 12.6
      rows 1

    sleeve Taper
      width 12 12.8
      adjust 1
      wedges 2
      paired 1
      shrink to 11.2 12
      rows 4
    """

  expect_run(input, 0, """
    Stitches            S              M
    Yoke                264 (52.8 in)  288 (57.6 in)
    Body                176 (35.2 in)  190 (38 in)
    Sleeve Arm          60 (12 in)     63 (12.6 in)
    Sleeve Taper        60 (12 in)     64 (12.8 in)
    Sleeve Taper (end)  56 (11.2 in)   60 (12 in)

    Size S
      Cast on 264 sts.
      Yoke
        Rows 1-2: k264. (264 sts)
      Body
        Row 3: k80, hold 52, cast on 8, k80, hold 52, cast on 8. (176 sts)
        Rows 4-5: k176. (176 sts)
      Bind off 176 sts.

    Size S, sleeves (make 2)
      Take 52 sts off hold, and pick up 8 sts at the underarm (4 before the round's start and 4 after).
      Sleeve Arm
        Row 1: k60. (60 sts)
      Sleeve Taper
        Row 2: k1, k2tog, k54, ssk, k1. (58 sts)
        Row 3: k58. (58 sts)
        Row 4: k1, k2tog, k52, ssk, k1. (56 sts)
        Row 5: k56. (56 sts)
      Bind off 56 sts.

    Size M
      Cast on 288 sts.
      Yoke
        Rows 1-2: k288. (288 sts)
      Body
        Row 3: k88, hold 56, cast on 7, k88, hold 56, cast on 7. (190 sts)
        Rows 4-5: k190. (190 sts)
      Bind off 190 sts.

    Size M, sleeves (make 2)
      Take 56 sts off hold, and pick up 7 sts at the underarm (4 before the round's start and 3 after).
      Sleeve Arm
        Row 1: k63. (63 sts)
      Sleeve Taper
        Row 2: k31, kfb, k31. (64 sts)
        Row 3: k1, k2tog, k58, ssk, k1. (62 sts)
        Row 4: k62. (62 sts)
        Row 5: k1, k2tog, k56, ssk, k1. (60 sts)
        Row 6: k60. (60 sts)
      Bind off 60 sts.

    {abbreviations_with_ssk}

    """)
}

test "a sleeve that's set aside holds stitches on both sides of its round's start" with scenarios {
  input = """
    sizes S M
    gauge 5
    tolerance 0

    section Body
      width 35.2 38
      rows 2

    sleeve Arm
      width 11.2 12
      wedges 2
      paired 1
      grow to 12 12.8
      rows 4

    section Yoke
      join 8 5
      width 52.8 59.6
      rows 2
    """

  expect_run(input, 0, """
    Stitches          S              M
    Body              176 (35.2 in)  190 (38 in)
    Yoke              264 (52.8 in)  298 (59.6 in)
    Sleeve Arm        56 (11.2 in)   60 (12 in)
    Sleeve Arm (end)  60 (12 in)     64 (12.8 in)

    Size S, sleeves (make 2)
      Cast on 56 sts.
      Sleeve Arm
        Row 1: k1, kfb, k52, kfb, k1. (58 sts)
        Row 2: k58. (58 sts)
        Row 3: k1, kfb, k54, kfb, k1. (60 sts)
        Row 4: k60. (60 sts)
      Hold 8 sts for the underarm (4 before the round's start and 4 after), and set 52 sts aside.

    Size S
      Cast on 176 sts.
      Body
        Rows 1-2: k176. (176 sts)
      Yoke
        Row 3: k80, hold 8, k52 from a sleeve, k80, hold 8, k52 from a sleeve. (264 sts)
        Rows 4-5: k264. (264 sts)
      Bind off 264 sts.
      Graft 8 sts at each underarm.

    Size M, sleeves (make 2)
      Cast on 60 sts.
      Sleeve Arm
        Row 1: k1, kfb, k56, kfb, k1. (62 sts)
        Row 2: k62. (62 sts)
        Row 3: k1, kfb, k58, kfb, k1. (64 sts)
        Row 4: k64. (64 sts)
      Hold 5 sts for the underarm (3 before the round's start and 2 after), and set 59 sts aside.

    Size M
      Cast on 190 sts.
      Body
        Rows 1-2: k190. (190 sts)
      Yoke
        Row 3: k90, hold 5, k59 from a sleeve, k90, hold 5, k59 from a sleeve. (298 sts)
        Rows 4-5: k298. (298 sts)
      Bind off 298 sts.
      Graft 5 sts at each underarm.

    {abbreviations}

    """)
}

test "an underarm can be one stitch, and a yoke can be too small to split" with scenarios {
  input = """
    sizes Baby Child
    gauge 4
    tolerance 0.25
    adjust 1
    section Yoke
      width 30 4
      rows 20
    section Body
      split 1
      width 18 4
      rows 30
    sleeve Arm
      width 6.5 6.5
      rows 24
    """

  expect_run(input, 1, """
    Stitches    Baby         Child
    Yoke        120 (30 in)  impossible
    Body        72 (18 in)   impossible
    Sleeve Arm  26 (6.5 in)  impossible

    Size Baby
      Cast on 120 sts.
      Yoke
        Rows 1-20: k120. (120 sts)
      Body
        Row 21: k35, hold 25, cast on 1, k35, hold 25, cast on 1. (72 sts)
        Rows 22-51: k72. (72 sts)
      Bind off 72 sts.

    Size Baby, sleeves (make 2)
      Take 25 sts off hold, and pick up 1 st at the underarm (1 before the round's start and 0 after).
      Sleeve Arm
        Rows 1-24: k26. (26 sts)
      Bind off 26 sts.

    Size Child is impossible.
      There are too few stitches for the split.

    {abbreviations}

    """)
}

test "a size that can't be knitted alone is explained by its join or by one part" with scenarios {
  input = """
    sizes S M L XL
    gauge 5
    tolerance 0.25
    adjust 2
    section Body
      width 32 36 40 44
      repeat 4
      rows 50
    sleeve Arm
      width 12 13 14.4 15.6
      repeat 5
      rows 40
    section Yoke
      join 8 65 8 8
      width 52.8 56 60.8 66.4
      repeat 8
      rows 20
    """

  expect_run(input, 1, """
    Stitches    S           M           L           XL
    Body        impossible  impossible  impossible  impossible
    Yoke        impossible  impossible  impossible  impossible
    Sleeve Arm  impossible  impossible  impossible  impossible

    Size S is impossible.
      At the nearest, the join leaves 248 sts, but Yoke needs 264 sts.

    Size M is impossible.
      There are too few stitches for the join.

    Size L is impossible.
      Sleeve Arm has no count that comes out even within 0.25 in of 14.4 in.
      The nearest are 70 sts (14 in) and 75 sts (15 in).

    Size XL is impossible.
      Yoke has no count that comes out even within 0.25 in of 66.4 in.
      The nearest are 328 sts (65.6 in) and 336 sts (67.2 in).

    """)
}

test "a size with sleeves may have a place to blame, or none" with scenarios {
  input = """
    sizes S M L
    gauge 4
    tolerance 0.5
    section Body
      width 34.5 33.5 38
      repeat 4
      rows 50
    section Yoke
      join 4 3 4
      width 50 50 52
      tolerance 0
      rows 20
    sleeve Arm
      width 10 10 9
      rows 40
    """

  expect_run(input, 1, """
    Stitches    S            M           L
    Body        136 (34 in)  impossible  impossible
    Yoke        200 (50 in)  impossible  impossible
    Sleeve Arm  40 (10 in)   impossible  impossible

    Size S, sleeves (make 2)
      Cast on 40 sts.
      Sleeve Arm
        Rows 1-40: k40. (40 sts)
      Hold 4 sts for the underarm (2 before the round's start and 2 after), and set 36 sts aside.

    Size S
      Cast on 136 sts.
      Body
        Rows 1-50: work the 4-st repeat 34 times. (136 sts)
      Yoke
        Row 51: k64, hold 4, k36 from a sleeve, k64, hold 4, k36 from a sleeve. (200 sts)
        Rows 52-71: k200. (200 sts)
      Bind off 200 sts.
      Graft 4 sts at each underarm.

    Size M is impossible.
      It could only be knitted narrower than size S.
      No one place is to blame: the join can't make them all wide enough at once.

    Size L is impossible.
      It could only be knitted narrower than size S.
      Sleeve Arm can have at most 36 sts (9 in), but size S needs at least 38 sts (9.5 in).

    {abbreviations}

    """)
}

test "a gap is given even if only the limit on doubling leaves it open" with scenarios {
  input = """
    sizes S
    gauge 5
    tolerance 0
    adjust 200
    section Yoke
      width 36
      rows 2
    section Body
      split 8
      width 40
      rows 2
    sleeve Arm
      width 12
      rows 2
    """

  expect_run(input, 1, """
    Stitches    S
    Yoke        impossible
    Body        impossible
    Sleeve Arm  impossible

    Size S is impossible.
      At the nearest, the split leaves 92 sts, but Body needs 200 sts.

    """)
}
