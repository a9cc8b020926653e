import ./samples { joint_loads }

const opening = """
  material oak 11000 690
  section post rectangle 100 200
  joint A 0 0 0
  joint Brücke 4 0 -0.5  # a comment

  """

// What's wrong with a line that follows the opening.
fn problem_with(line: Str) -> Text {
  _ = parse("{opening}{line}") catch e { return "{e.number}: {e.problem}" }
  "nothing"
}

test "a design is read in meters and kilonewtons" {
  design = parse("{opening}beam b A Brücke oak post\nbeam tie Brücke A oak post pinned")
  expect design.joints.map(joint => joint.position) == [[0.0, 0.0, 0.0], [4.0, 0.0, -0.5]]
  expect design.beams.map(beam => (beam.start, beam.end, beam.is_pinned))
    == [(0, 1, false), (1, 0, true)]
  expect design.beams[0].material == Material { elastic_modulus: 11e6, shear_modulus: 690e3 }
  expect design.beams[0].section == sections.rectangle(0.1, 0.2)
}

test "the supports and loads of a joint add up" {
  design = parse("{opening}support A x z\nsupport A rx\nload A z -2\nload A z -3\nload A ry 1")
  expect design.joints[0].is_held == [true, false, true, true, false, false]
  expect joint_loads(design)[0] == [0.0, 0.0, -5.0, 0.0, 1.0, 0.0]
}

test "a file from a Windows editor is read" {
  expect parse("\u{feff}joint A 0 0 0\r\n\r\njoint B 1 0 0\r\n").joints.size == 2
}

// These are all the line endings that Unicode knows, and what a double conversion leaves of CR LF.
const usual_endings = ["\n", "\r\n", "\r\r\n"]
const rare_endings = ["\r", "\u{b}", "\u{c}", "\u{85}", "\u{2028}", "\u{2029}"]

type Ending = Int where 0 <= it < 9
type Line = load | commented_load | comment | blank

test "however its lines end, a design is read whole or refused" (lines: List<(Line, Ending)>) {
  endings = usual_endings[..] + rare_endings[..]
  var text = copy opening, total = 0.0
  for (line, ending) in lines {
    text.add(match line {
      :load => "load A z 1"
      :commented_load => "load A z 1  # snow"
      :comment => "# The crowd"
      :blank => ""
    })

    text.add(endings[ending])
    if line is :load | :commented_load { total += 1.0 }
  }

  design = parse(text) catch _ {
    expect lines.any(((_, ending)) => ending >= usual_endings.size)
    return
  }

  expect joint_loads(design)[0][2] == total
}

test "no kind of line ending lets a comment hide the next line" {
  expect problem_with("# The crowd{each(rare_endings)}load A z 1")
    == "5: there's a line break here that isn't LF or CR LF"
}

// Every kind of line. Most still make sense if their last word is cut short, or some are left off.
const every_keyword = [
  "material oak 11000 690",
  "section post rectangle 100 200",
  "joint A 0 0 10",
  "joint Brücke 4 0 -0.5",
  "beam b A Brücke oak post pinned",
  "support A x y z rx",
  "case c",
  "load A z -10",
  "case c2",
  "line b z -1.5",
  "weight oak 4.2",
  "combination k 1 c2 2 c 3 c2",
]

type Outcome = accepted(Design) | refused(BadLine)

fn outcome_with(index: Int, line: Str) -> Outcome {
  var lines = every_keyword.map(it => Text(it))
  lines[index] = line
  :accepted(parse(lines.join("\n")) catch e { return :refused(e) })
}

test "wherever a # is put, it leaves whole words before it, or its line is refused" {
  index = each(0..every_keyword.size)
  words = every_keyword[index].words().list()
  count = each(0..words.size)
  gap = each(" ", "\t", " \t ")
  whole = words[..count].map(word => "{word}{gap}").join("")
  comment = each("#", "#1 1.5 c", "## see#2 #")
  expect outcome_with(index, "{whole}{comment}") == outcome_with(index, whole)

  // A no-break space doesn't end a word.
  var part = ""
  for char in "{words[count]}\u{a0}".chars {
    part.push_char(char)
    expect outcome_with(index, "{whole}{part}{comment}") is :refused(mistake)
      and mistake.number == index + 1
      and mistake.problem.contains("a comment needs a space before it")
  }
}

test "each mistake is named, with its line" {
  expect problem_with("bolt A")
    == "5: expected material, section, joint, beam, support, load, case, line, weight or combination"
  expect problem_with("joint C 1 2") == "5: expected joint NAME X Y Z"
  expect problem_with("joint C 1 2,5 3") == "5: 2,5 isn't a number"
  expect problem_with("joint C 1 nan 3") == "5: nan isn't a number"
  expect problem_with("joint A 1 2 3") == "5: there's already a joint named A"
  expect problem_with("material ash 0 1") == "5: 0 isn't above zero"
  expect problem_with("material ash 1 -1") == "5: -1 isn't above zero"
  expect problem_with("load A z 1e999") == "5: 1e999 isn't a number"
  expect problem_with("section rod round -20") == "5: -20 isn't above zero"
  expect problem_with("beam b A C oak post") == "5: no joint named C is defined above this line"
  expect problem_with("beam b A A oak post") == "5: both ends of b are in the same place"
  expect problem_with("beam b A Brücke oak post glued")
    == "5: expected beam NAME START END MATERIAL SECTION [pinned]"
  expect problem_with("beam b A Brücke oak post\nbeam b A Brücke oak post")
    == "6: there's already a beam named b"
  expect problem_with("joint C 1e200 0 0\nbeam b A C oak post")
    == "6: b is too large or too small to calculate"
  expect problem_with("support A") == "5: expected support JOINT DIRECTION..."
  expect problem_with("load A down 3") == "5: down isn't x, y, z, rx, ry or rz"
}

test "a beam is refused if its length or its stiffness is outside 1e-50 to 1e50" {
  (length, modulus) = each(("1e-51", "1e-40"), ("1e51", "1e40"), ("1", "1e-52"), ("1", "1e50"))
  expect problem_with("joint C {length} 0 0\nmaterial m {modulus} 1\nbeam b A C m post pinned")
    == "7: b is too large or too small to calculate"
}

test "each load case is a loading, with the loads below its line" {
  design = parse("{opening}case wind\nload A y 1\nload A y 2\ncase empty\ncase A\nload A z 4")
  expect design.loadings.map(loading => loading.name) == ["wind", "empty", "A"]
  expect design.cases.map(case => case.joint_loads.map(load => load.amount))
    == [[1.0, 2.0], [], [4.0]]
  expect joint_loads(design)[0] == [0.0, 3.0, 0.0, 0.0, 0.0, 0.0]
}

test "each mistake in a load case is named, with its line" {
  expect problem_with("case") == "5: expected case NAME"
  expect problem_with("load A z 1\ncase dead load") == "6: expected case NAME"
  expect problem_with("case dead\ncase dead") == "6: there's already a case named dead"
  expect problem_with("load A z 0\nload A z 1\n\tcase dead # own")
    == "5: there's no case above this line"
  expect problem_with("load A z 1\n# case dead\njoint case 1 1 1") == "nothing"
  expect problem_with("bolt A\ncase dead")
    == "5: expected material, section, joint, beam, support, load, case, line, weight or combination"
}

const beam_line = "beam b A Brücke oak post\n"

test "a line load or a weight needs a case above it, even if the design has none" {
  expect problem_with("{beam_line}{each("line b z -1", "weight oak 7")}{each("", "\ncase late")}")
    == "6: there's no case above this line"
}

test "each mistake in a line load or a weight is named, with its line" {
  (line, problem) = each(
    ("line b z", "expected line BEAM DIRECTION AMOUNT"),
    ("line A z 1", "no beam named A is defined above this line"),
    ("line b rx 1", "rx isn't x, y or z"),
    ("line b down 1", "down isn't x, y or z"),
    ("line b z much", "much isn't a number"),
    ("weight oak", "expected weight MATERIAL AMOUNT"),
    ("weight ash 7", "no material named ash is defined above this line"),
    ("weight oak 0", "0 isn't above zero"),
    ("weight oak -7", "-7 isn't above zero"),
  )

  expect problem_with("{beam_line}case dead\n{line}") == "7: {problem}"
}

test "the combinations are the loadings, and take whole load cases" {
  design = parse("""
    {opening}case 1
    load A z 1
    case wind
    combination wind 2 1 -1 wind 0.5 1 -0.5 wind
    load A y 4
    combination calm 0 wind
    """)
  expect design.loadings.map(loading => loading.name) == ["wind", "calm"]
  expect joint_loads(design)[0] == [0.0, -6.0, 2.5, 0.0, 0.0, 0.0]
}

test "each mistake in a combination is named, with its line" {
  form = "6: expected combination NAME FACTOR CASE [FACTOR CASE]..."
  (lines, problem) = each(
    ("combination c", form),
    ("combination c 1", form),
    ("combination c 1 dead 2", form),
    ("combination c dead 1", "6: dead isn't a number"),
    ("combination c 1 dead 1 wind\ncase wind", "6: no case named wind is defined above this line"),
    ("combination c 1 dead\ncombination d 1 c", "7: no case named c is defined above this line"),
    ("combination c 1 dead\ncombination c 2 dead", "7: there's already a combination named c"),
    ("case wind\ncombination c 1 wind", "5: no combination names the case dead"),
    ("combination c 1 dead\ncase wind\ncase snow", "7: no combination names the case wind"),
    ("case wind\ncombination c 1 dead\ncombination d 0 wind", "nothing"),
  )

  expect problem_with("case dead\n{lines}") == problem
}
