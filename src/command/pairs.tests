// Paired shaping.
import server/scenarios
import ../main { abbreviations, abbreviations_with_ssk, expect_run }

test "a sleeve's increases are paired at the underarm" with scenarios {
  input = """
    sizes S M
    gauge 5
    tolerance 0.5
    adjust 4
    section Body
      width 32 36
      repeat 4
      rows 60
    sleeve Cuff
      width 8 8.5
      repeat 4
      rows 10
    sleeve Taper
      width 8.8 9.2
      wedges 2
      paired 1
      grow to 10 10.8
      rows 24
    section Yoke
      join 8
      width 45.6 51.2
      rows 20
    """

  expect_run(input, 0, """
    Stitches            S              M
    Body                160 (32 in)    180 (36 in)
    Yoke                228 (45.6 in)  256 (51.2 in)
    Sleeve Cuff         40 (8 in)      44 (8.8 in)
    Sleeve Taper        44 (8.8 in)    46 (9.2 in)
    Sleeve Taper (end)  50 (10 in)     54 (10.8 in)

    Size S, sleeves (make 2)
      Cast on 40 sts.
      Sleeve Cuff
        Rows 1-10: work the 4-st repeat 10 times. (40 sts)
      Sleeve Taper
        Row 11: k4, kfb, (k9, kfb) 3 times, k5. (44 sts)
        Rows 12-14: k44. (44 sts)
        Row 15: k1, kfb, k40, kfb, k1. (46 sts)
        Rows 16-22: k46. (46 sts)
        Row 23: k1, kfb, k42, kfb, k1. (48 sts)
        Rows 24-30: k48. (48 sts)
        Row 31: k1, kfb, k44, kfb, k1. (50 sts)
        Rows 32-35: k50. (50 sts)
      Hold 8 sts for the underarm (4 before the round's start and 4 after), and set 42 sts aside.

    Size S
      Cast on 160 sts.
      Body
        Rows 1-60: work the 4-st repeat 40 times. (160 sts)
      Yoke
        Row 61: k72, hold 8, k42 from a sleeve, k72, hold 8, k42 from a sleeve. (228 sts)
        Rows 62-81: k228. (228 sts)
      Bind off 228 sts.
      Graft 8 sts at each underarm.

    Size M, sleeves (make 2)
      Cast on 44 sts.
      Sleeve Cuff
        Rows 1-10: work the 4-st repeat 11 times. (44 sts)
      Sleeve Taper
        Row 11: k10, kfb, k21, kfb, k11. (46 sts)
        Rows 12-13: k46. (46 sts)
        Row 14: k1, kfb, k42, kfb, k1. (48 sts)
        Rows 15-19: k48. (48 sts)
        Row 20: k1, kfb, k44, kfb, k1. (50 sts)
        Rows 21-25: k50. (50 sts)
        Row 26: k1, kfb, k46, kfb, k1. (52 sts)
        Rows 27-31: k52. (52 sts)
        Row 32: k1, kfb, k48, kfb, k1. (54 sts)
        Rows 33-35: k54. (54 sts)
      Hold 8 sts for the underarm (4 before the round's start and 4 after), and set 46 sts aside.

    Size M
      Cast on 180 sts.
      Body
        Rows 1-60: work the 4-st repeat 45 times. (180 sts)
      Yoke
        Row 61: k82, hold 8, k46 from a sleeve, k82, hold 8, k46 from a sleeve. (256 sts)
        Rows 62-81: k256. (256 sts)
      Bind off 256 sts.
      Graft 8 sts at each underarm.

    {abbreviations}

    """)
}

test "a sleeve's decreases are paired, and ssk is explained" with scenarios {
  input = """
    sizes M
    gauge 5
    tolerance 0.5
    adjust 2
    section Yoke
      width 52.8
      rows 10
    section Body
      split 8
      width 35.2
      rows 40
    sleeve Arm
      width 12
      wedges 2
      shrink to 10.8
      paired 2
      rows 18
    """

  expect_run(input, 0, """
    Stitches          M
    Yoke              264 (52.8 in)
    Body              176 (35.2 in)
    Sleeve Arm        60 (12 in)
    Sleeve Arm (end)  54 (10.8 in)

    Size M
      Cast on 264 sts.
      Yoke
        Rows 1-10: k264. (264 sts)
      Body
        Row 11: k80, hold 52, cast on 8, k80, hold 52, cast on 8. (176 sts)
        Rows 12-51: k176. (176 sts)
      Bind off 176 sts.

    Size M, sleeves (make 2)
      Take 52 sts off hold, and pick up 8 sts at the underarm (4 before the round's start and 4 after).
      Sleeve Arm
        Rows 1-2: k60. (60 sts)
        Row 3: k2, k2tog, k52, ssk, k2. (58 sts)
        Rows 4-8: k58. (58 sts)
        Row 9: k2, k2tog, k50, ssk, k2. (56 sts)
        Rows 10-14: k56. (56 sts)
        Row 15: k2, k2tog, k48, ssk, k2. (54 sts)
        Rows 16-18: k54. (54 sts)
      Bind off 54 sts.

    {abbreviations_with_ssk}

    """)
}

test "a toe's four wedges make two pairs" with scenarios {
  input = """
    sizes S L
    gauge 8
    tolerance 0.25
    adjust 2
    section Foot
      width 7.25 8
      rows 40
    section Toe
      width 7.5 8
      paired 1
      wedges 4
      shrink to 6 6
      rows 8
    """

  expect_run(input, 0, """
    Stitches   S             L
    Foot       58 (7.25 in)  64 (8 in)
    Toe        60 (7.5 in)   64 (8 in)
    Toe (end)  48 (6 in)     48 (6 in)

    Size S
      Cast on 58 sts.
      Foot
        Rows 1-40: k58. (58 sts)
      Toe
        Row 41: k14, kfb, k28, kfb, k14. (60 sts)
        Row 42: k60. (60 sts)
        Row 43: (k1, k2tog, k24, ssk, k1) 2 times. (56 sts)
        Row 44: k56. (56 sts)
        Row 45: (k1, k2tog, k22, ssk, k1) 2 times. (52 sts)
        Rows 46-47: k52. (52 sts)
        Row 48: (k1, k2tog, k20, ssk, k1) 2 times. (48 sts)
        Row 49: k48. (48 sts)
      Bind off 48 sts.

    Size L
      Cast on 64 sts.
      Foot
        Rows 1-40: k64. (64 sts)
      Toe
        Row 41: (k1, k2tog, k26, ssk, k1) 2 times. (60 sts)
        Row 42: k60. (60 sts)
        Row 43: (k1, k2tog, k24, ssk, k1) 2 times. (56 sts)
        Row 44: k56. (56 sts)
        Row 45: (k1, k2tog, k22, ssk, k1) 2 times. (52 sts)
        Row 46: k52. (52 sts)
        Row 47: (k1, k2tog, k20, ssk, k1) 2 times. (48 sts)
        Row 48: k48. (48 sts)
      Bind off 48 sts.

    {abbreviations_with_ssk}

    """)
}

test "a margin of 0 is left out, and only the sections that ask for pairs have them"
    with scenarios {
  input = """
    sizes One
    gauge 4
    tolerance 0
    section Flare
      width 12
      wedges 6
      paired 0
      grow to 15
      rows 4
    section Waist
      width 15
      wedges 4
      shrink to 13
      rows 4
    section Top
      width 13
      wedges 2
      paired 0
      shrink to 12
      rows 2
    """

  expect_run(input, 0, """
    Stitches     One
    Flare        48 (12 in)
    Flare (end)  60 (15 in)
    Waist        60 (15 in)
    Waist (end)  52 (13 in)
    Top          52 (13 in)
    Top (end)    48 (12 in)

    Size One
      Cast on 48 sts.
      Flare
        Row 1: (kfb, k14, kfb) 3 times. (54 sts)
        Row 2: k54. (54 sts)
        Row 3: (kfb, k16, kfb) 3 times. (60 sts)
        Row 4: k60. (60 sts)
      Waist
        Row 5: (k13, k2tog) 4 times. (56 sts)
        Row 6: k56. (56 sts)
        Row 7: (k12, k2tog) 4 times. (52 sts)
        Row 8: k52. (52 sts)
      Top
        Row 9: k2tog, k48, ssk. (50 sts)
        Row 10: k2tog, k46, ssk. (48 sts)
      Bind off 48 sts.

    {abbreviations_with_ssk}

    """)
}

test "a crown's last rows have as much of the margin as fits" with scenarios {
  input = """
    sizes Doll
    gauge 4
    tolerance 0
    section Crown
      width 10
      wedges 8
      paired 2
      shrink to 2
      rows 4
    """

  expect_run(input, 0, """
    Stitches     Doll
    Crown        40 (10 in)
    Crown (end)  8 (2 in)

    Size Doll
      Cast on 40 sts.
      Crown
        Row 1: (k2, k2tog, k2, ssk, k2) 4 times. (32 sts)
        Row 2: (k2, k2tog, ssk, k2) 4 times. (24 sts)
        Row 3: (k1, k2tog, ssk, k1) 4 times. (16 sts)
        Row 4: (k2tog, ssk) 4 times. (8 sts)
      Bind off 8 sts.

    {abbreviations_with_ssk}

    """)
}

test "ssk isn't explained if no row has one" with scenarios {
  input = """
    sizes S M
    gauge 4
    tolerance 0
    section Arm
      width 10 12
      wedges 2
      paired 1
      shrink to 10 10
      rows 3
    """

  expect_run(input, 1, """
    Stitches   S           M
    Arm        40 (10 in)  impossible
    Arm (end)  40 (10 in)  impossible

    Size S
      Cast on 40 sts.
      Arm
        Rows 1-3: k40. (40 sts)
      Bind off 40 sts.

    Size M is impossible.
      These counts can't be joined:
        Arm needs 48 sts
          then the wedges can shrink by up to 6 sts in 3 rows
        Arm (end) needs 40 sts

    {abbreviations}

    """)
}
