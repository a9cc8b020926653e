// Mistakes in a design, or in the name after --case. design_file.tests has every message.
import server/scenarios { read_file, run_command, write_file }
import ../main { expect_mistake, expect_report, stopped, with_design }
import ../samples { cantilever }
import ./designs { arm, continuous_girder, cross_beam, crowds, stayed_girder }

const simple_span = """
  material timber 11500 650
  section girder rectangle 200 400
  joint A 0 0 0
  joint B 4 0 0
  joint C 8 0 0
  beam AB A B timber girder
  beam BC B C timber girder
  support A x y z rx
  support C y z

  """

test "a bad design is refused before a work file is made" with scenarios {
  with_design("joint A 0 0 0\njoint B 1 0\n", () => {
    expect run_command("design work") == stopped(2, ["line 2: expected joint NAME X Y Z"])
    expect run_command("absent work") == stopped(2, ["\"absent\": no such file or folder"])
    write_file("design", "")
    expect run_command("design work") == stopped(2, ["the design has no beams"])
    expect read_file("work") is none
  })
}

test "a misspelled first case gets all ten keywords" with scenarios {
  keywords = "material, section, joint, beam, support, load, case, line, weight or combination"
  expect_mistake("{arm}Case snow\n", "line 7: expected {keywords}")
}

test "no load gets lost" with scenarios {
  (design, mistake) = each(
    (
      "{continuous_girder}{crowds}combination first 1.35 dead 1.5 crowd1",
      "line 17: no combination names the case crowd2",
    ),
    (
      "{cross_beam}load B y 2\ncase deck\nline cross z -15",
      "line 8: there's no case above this line",
    ),
  )

  expect_mistake(design, mistake)
}

// Some editors show these loads on lines of their own, and others as part of the comment.
test "loads that follow a comment and a bare CR aren't left out of a report" with scenarios {
  expect_mistake(
    "{cantilever(1)}# The crowd\rload J1 z -18\rload J1 y 2\r",
    "line 9: there's a line break here that isn't LF or CR LF",
  )
}

test "a # that follows a word is refused" with scenarios {
  cases = """
    case dead
    weight timber 5
    case crowd
    load B z -12
    case wind
    load B y 2
    combination service 1 dead 1 crowd
    combination full 1.35 dead 0.9 wind#1 1.5 crowd
    """
  (loads, line) = each((cases, 17), ("load B z -10#snow", 10))
  expect_mistake(
    "{simple_span}{loads}\n",
    "line {line}: a # follows a word here, but a comment needs a space before it",
  )
}

test "any other # starts a comment, which may hold more of them" with scenarios {
  loads = "load B z -10 #snow#2\nload B y 1\t# wind, see sheet#4\n  #load B z -500\n"
  expected = """
    Movements (mm, mrad)
    joint      x      y       z     rx      ry      rz
    A      0.000  0.000   0.000  0.000   3.261   1.304
    B      0.000  3.524  -9.157  0.000   0.000   0.000
    C      0.000  0.000   0.000  0.000  -3.261  -1.304

    Beam forces (kN, kNm)
    beam      N      Vy      Vz      T     My1     My2     Mz1     Mz2
    AB    0.000  -0.500   5.000  0.000   0.000  20.000   0.000  -2.000
    BC    0.000   0.500  -5.000  0.000  20.000   0.000  -2.000   0.000

    Reactions (kN, kNm)
    joint      x       y      z     rx  ry  rz
    A      0.000  -0.500  5.000  0.000   -   -
    C          -  -0.500  5.000      -   -   -

    """
  expect_report("## Girder no#1\n{simple_span}{loads}", expected)
}

test "a name that's no load case's is refused" with scenarios {
  (design, name) = each((stayed_girder, "storm"), (stayed_girder, "Crowd"), (arm, "crowd"))
  expect_mistake(design, "the design has no load case named {name}", options: "--case {name}")
}

test "a mistake in the design comes before a wrong name, and a right one doesn't hide it"
    with scenarios {
  (design, mistake) = each(
    ("{arm}case a\nload B z", "line 8: expected load JOINT DIRECTION AMOUNT"),
    ("{arm}case a\ncase b\ncombination c 1 a", "line 8: no combination names the case b"),
    ("case a", "the design has no beams"),
  )

  expect_mistake(design, mistake, options: "--case {each("a", "absent")}")
}
