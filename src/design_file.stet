// Reads a design from the text that README.md describes.
import unicode
import ./beams
import ./design {
  Beam, Design, Direction, Joint, JointLoad, LineLoad, LoadCase, Loading, Material, Section, Weight,
  alone,
}
import ./sections

pub data BadLine { number: Int, problem: Text }

type Problem { text: Text }

table Keyword | form: Str {
  material    | "material NAME E G"
  section     | "section NAME rectangle WIDTH DEPTH, or section NAME round DIAMETER"
  joint       | "joint NAME X Y Z"
  beam        | "beam NAME START END MATERIAL SECTION [pinned]"
  support     | "support JOINT DIRECTION..."
  load        | "load JOINT DIRECTION AMOUNT"
  case        | "case NAME"
  line        | "line BEAM DIRECTION AMOUNT"
  weight      | "weight MATERIAL AMOUNT"
  combination | "combination NAME FACTOR CASE [FACTOR CASE]..."
}

const keywords = "material, section, joint, beam, support, load, case, line, weight or combination"

const meters_per_millimeter = 0.001
const kilopascals_per_megapascal = 1000.0

// The things of one kind that have been defined so far.
type Names<T> { kind: Keyword, values: Map<Text, T> = Map() }

fn Names.define(edit self, name: Str, take value: T) {
  if @values.has(name) {
    fail Problem { text: "there's already a {@kind.name} named {name}" }
  }

  @values[name] = value
}

fn look_up<T: Copy>(names: Names<T>, name: Str) -> T {
  names.values.get(name)
    else fail Problem { text: "no {names.kind.name} named {name} is defined above this line" }
}

type NumberedMaterial { number: Size, moduli: Material }

type CaseLine { index: Size, line_number: Int, is_combined: Bool = false }

type Reader {
  has_cases: Bool,  // anywhere in the file
  design: Design = Design {},
  only_case: LoadCase = LoadCase {},  // for the loads of a file that has no `case`
  materials: Names<NumberedMaterial> = Names { kind: :material },
  sections: Names<Section> = Names { kind: :section },
  joints: Names<Size> = Names { kind: :joint },
  beams: Names<Size> = Names { kind: :beam },
  cases: Names<CaseLine> = Names { kind: :case },
  combinations: Names<Map<Size, F64>> = Names { kind: :combination },
}

pub fn parse(text: Str) -> Design {
  lines = text.trim_prefix("\u{feff}").lines()
  var reader = Reader { has_cases: lines.any(line => begins_case(line)) }
  for index, line in lines {
    reader.read_line(line, index + 1) catch e {
      fail BadLine { number: index + 1, problem: e.text }
    }
  }

  reader.finish()
}

fn words_of(line: Str) -> List<Str> { line.cut('#').0.words().list() }

// The first test only saves time.
fn begins_case(line: Str) -> Bool { line.contains("case") and words_of(line) is ["case", _] }

fn Reader.finish(take self) -> Design {
  if not @has_cases {
    return Design { ..@design, cases: [@only_case], loadings: [alone("", 0)], report_kind: :plain }
  }

  loadings = @named_loadings()
  Design { ..@design, loadings, report_kind: :every_loading }
}

fn Reader.named_loadings(self) -> List<Loading> {
  if @combinations.values.is_empty() {
    return @cases.values.map((name, case) => alone(name, case.index))
  }

  for name, case in @cases.values {
    if not case.is_combined {
      fail BadLine { number: case.line_number, problem: "no combination names the case {name}" }
    }
  }

  @combinations.values.map((name, factors) => Loading { name, factors })
}

// Editors disagree on whether these end a line, so it's unclear where a comment would end.
fn is_rare_line_break(char: Char) -> Bool {
  char is '\r' | '\u{b}' | '\u{c}' | '\u{85}' | '\u{2028}' | '\u{2029}'
}

// Such a # may be meant as part of a name, and a comment would then hide the rest of the line.
fn has_hash_in_word(line: Str) -> Bool {
  line.find('#') is some(at) and at > 0 and not line[at - 1].is_space()
}

fn Reader.read_line(edit self, line: Str, line_number: Int) {
  if unicode.trim(line).chars.any(char => is_rare_line_break(char)) {
    fail Problem { text: "there's a line break here that isn't LF or CR LF" }
  }

  if has_hash_in_word(line) {
    fail Problem { text: "a # follows a word here, but a comment needs a space before it" }
  }

  words = words_of(line)
  if words.is_empty() { return }

  keyword = Keyword.from_name(words[0]) else fail Problem { text: "expected {keywords}" }
  match (keyword, words[1..]) {
    (:material, [name, elastic, shear]) => {
      moduli = Material {
        elastic_modulus: positive(elastic) * kilopascals_per_megapascal,
        shear_modulus: positive(shear) * kilopascals_per_megapascal,
      }

      @materials.define(name, NumberedMaterial { number: @materials.values.size, moduli })
    }
    (:section, [name, "rectangle", width, depth]) =>
      @sections.define(name, sections.rectangle(millimeters(width), millimeters(depth)))
    (:section, [name, "round", diameter]) =>
      @sections.define(name, sections.round(millimeters(diameter)))
    (:joint, [name, x, y, z]) => {
      @joints.define(name, @design.joints.size)
      @design.joints.push(Joint { name, position: [number(x), number(y), number(z)] })
    }
    (:beam, [name, start, end, material, section])
      | (:beam, [name, start, end, material, section, "pinned"]) => @add_beam(Beam {
        name,
        start: look_up(@joints, start),
        end: look_up(@joints, end),
        material: look_up(@materials, material).moduli,
        material_number: look_up(@materials, material).number,
        section: look_up(@sections, section),
        is_pinned: words.size == 7,
      })
    (:support, [name, _, ..]) => {
      joint = look_up(@joints, name)
      for word in words[2..] { @design.joints[joint].is_held[Int(direction(word))] = true }
    }
    (:load, [name, word, amount]) => {
      load = JointLoad {
        joint: look_up(@joints, name),
        direction: direction(word),
        amount: number(amount),
      }

      edit case = if @has_cases { @last_case() } else { @only_case }
      case.joint_loads.push(load)
    }
    (:case, [name]) => {
      @cases.define(name, CaseLine { index: @design.cases.size, line_number })
      @design.cases.push(LoadCase { name })
    }
    (:line, [name, word, amount]) => {
      load = LineLoad { beam: look_up(@beams, name), direction: axis(word), amount: number(amount) }
      @last_case().line_loads.push(load)
    }
    (:weight, [name, amount]) => {
      weight = Weight {
        material_number: look_up(@materials, name).number,
        amount: positive(amount),
      }

      @last_case().weights.push(weight)
    }
    (:combination, [name, _, _, ..]) if words.size % 2 == 0 => @add_combination(name, words[2..])
    else => fail Problem { text: "expected {keyword.form}" }
  }
}

fn Reader.last_case(edit self) -> edit LoadCase fails Problem {
  if @design.cases.is_empty() { fail Problem { text: "there's no case above this line" } }
  @design.cases[@design.cases.size - 1]
}

fn Reader.add_beam(edit self, take beam: Beam) {
  if @design.joints[beam.start].position == @design.joints[beam.end].position {
    fail Problem { text: "both ends of {beam.name} are in the same place" }
  }

  if not beams.is_computable(@design, beam) {
    fail Problem { text: "{beam.name} is too large or too small to calculate" }
  }

  @beams.define(beam.name, @design.beams.size)
  @design.beams.push(beam)
}

fn Reader.add_combination(edit self, name: Str, terms: [Str]) {
  var factors = Map<Size, F64>()
  for term in terms.chunks(2) {
    (factor, case) = (number(term[0]), look_up(@cases, term[1]))
    factors.get_or_insert(case.index, 0.0) += factor
    @cases.values[term[1]] = CaseLine { ..case, is_combined: true }
  }

  @combinations.define(name, factors)
}

fn number(word: Str) -> F64 {
  word.to_float() else fail Problem { text: "{word} isn't a number" }
}

fn positive(word: Str) -> F64 {
  value = number(word)
  if value <= 0.0 { fail Problem { text: "{word} isn't above zero" } }
  value
}

fn millimeters(word: Str) -> F64 { positive(word) * meters_per_millimeter }

fn direction(word: Str) -> Direction {
  Direction.from_name(word) else fail Problem { text: "{word} isn't x, y, z, rx, ry or rz" }
}

fn axis(word: Str) -> Direction {
  if Direction.from_name(word) is some(found) and not found.is_rotation { return found }
  fail Problem { text: "{word} isn't x, y or z" }
}
