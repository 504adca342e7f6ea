// Patterns that are refused. parser.tests has the wording of every mistake.
import server/scenarios
import ../main { expect_refusal }

test "a comment with no space after its # doesn't add sizes" with scenarios {
  input = """
    sizes S M #smallest first
    gauge 5
    tolerance 0

    section Band
      width 8
      rows 3
    """

  expect_refusal(
    input,
    "line 1: a size can't be called #smallest, and a comment needs a space after the '#'",
  )
}

test "a gauge between two sections is refused, and not given to the one above" with scenarios {
  input = """
    sizes S
    gauge 6
    tolerance 0.5
    adjust 50

    section Rib
      width 40
      rows 4

    gauge 5
    section Body
      width 40
      rows 10
    """

  expect_refusal(
    input,
    "line 10: 'gauge' would belong to Rib here, so indent it under the section it's meant for",
  )
}

test "a section can't shrink to a larger width, even within its tolerance" with scenarios {
  input = """
    sizes Baby Child
    gauge 5
    tolerance 1

    section Arm
      width 8
      wedges 2
      shrink to 8 9.5
      rows 60
    """

  expect_refusal(input, "line 8: size Child can't shrink from 8 in to 9.5 in")
}

test "a section can't grow to a smaller width" with scenarios {
  input = """
    sizes Baby Child
    gauge 5
    tolerance 0

    section Arm
      width 12 14
      wedges 2
      grow to 8 16
      rows 60
    """

  expect_refusal(input, "line 8: size Baby can't grow from 12 in to 8 in")
}

test "an odd number of wedges can't be paired" with scenarios {
  input = """
    sizes S
    gauge 4
    tolerance 1
    section Crown
      width 21
      wedges 7
      paired 1
      shrink to 14
      rows 10
    """

  expect_refusal(input, "line 7: 'paired' needs an even number of wedges, and not 7")
}

test "a straight section can't be paired" with scenarios {
  input = """
    sizes S
    gauge 4
    tolerance 1
    section Body
      width 30
      paired 1
      rows 10
    """

  expect_refusal(input, "line 6: 'paired' needs a section with wedges")
}

test "sizes can't each have their own margin" with scenarios {
  input = """
    sizes S M
    gauge 4
    tolerance 1
    section Arm
      width 12 13
      wedges 2
      paired 1 2
      shrink to 10 11
      rows 10
    """

  expect_refusal(
    input,
    "line 7: 'paired' takes one whole number from 0 to 1,000,000 for all the sizes",
  )
}

test "sleeves with no join or split are refused" with scenarios {
  input = """
    sizes S
    gauge 5
    tolerance 1
    section Body
      width 32
      rows 50
    section Yoke
      width 32
      rows 20
    sleeve Arm
      width 12
      rows 40
    """

  expect_refusal(input, "sleeves need a 'section' with a 'join' or a 'split' line")
}

test "a misspelled word is named before an earlier bad value" with scenarios {
  input = """
    sizes S M
    gauge 5
    tolerance 1
    section Hem
      width 30 3x
      rows 2
    section Body
      width 30
      rows 2
      repaet 4
    """

  known = "title, sizes, gauge, tolerance, adjust, section, sleeve, "
    + "width, rows, repeat, wedges, shrink, grow, join, split, paired"
  expect_refusal(input, "line 10: a line can't start with 'repaet', only with {known}")
}

test "a mistake in a smaller size is named before an earlier one in a larger size" with scenarios {
  input = """
    sizes S M
    gauge 5
    tolerance 1
    section Hem
      width 30 30.0625
      rows 2
    section Body
      width 30
      rows 2 3 4
    """

  expect_refusal(input, "line 9: 'rows' has 3 values for 2 sizes")
}
