// A bridge as its designer describes it. Lengths are in meters, and forces in kilonewtons.

// The six ways in which a joint can move: along each axis, and around each. z points up.
pub table Direction | is_rotation: Bool {
  x                 | false
  y                 | false
  z                 | false
  rx                | true
  ry                | true
  rz                | true
}

pub data Joint {
  name: Text,
  position: [F64; 3],
  is_held: [Bool; 6] = [false; 6],  // by Direction
}

// A value for each joint of the design, by Direction.
pub type JointValues = List<[F64; 6]>

// Both moduli are in kN/m².
pub data Material { elastic_modulus: F64, shear_modulus: F64 }

Material is Ordered

// The beam's own y axis runs across its width, and its z axis along its depth.
pub data Section {
  area: F64,
  shear_area: F64,
  inertia_y: F64,
  inertia_z: F64,
  torsion_constant: F64,
}

Section is Ordered

pub data Beam {
  name: Text,
  start: Size,  // an index into the design's joints, as `end` is
  end: Size,
  material: Material,
  material_number: Size,  // tells apart materials that have the same moduli
  section: Section,
  is_pinned: Bool,  // A beam that's pinned at both ends passes no moment to its joints.
}

// Values at a beam's ends come in twelves: six for its start, and six for its end.
pub fn Beam.joint_at(self, position: Int) -> Size {
  if position < 6 { @start } else { @end }
}

pub data JointLoad { joint: Size, direction: Direction, amount: F64 }

// It acts evenly on the whole beam. The amount is in kN per meter of its length.
pub data LineLoad { beam: Size, direction: Direction, amount: F64 } where not direction.is_rotation

// It acts downward on every beam of the material. The amount is in kN/m³.
pub data Weight { material_number: Size, amount: F64 }

pub data LoadCase {
  name: Text? = none,
  joint_loads: List<JointLoad> = [],
  line_loads: List<LineLoad> = [],
  weights: List<Weight> = [],
}

// Loads that act together, and get their own part of the report.
pub data Loading {
  name: Text,
  factors: Map<Size, F64>,  // by index into the design's load cases
}

pub fn alone(take name: Text, case: Size) -> Loading {
  Loading { name, factors: Map.of_pairs([(case, 1.0)]) }
}

pub type ReportKind =
  | plain                    // for a design with no `case` line
  | every_loading            // and their envelope
  | one_case(loading: Size)  // for --case, whose load case is added as this loading

// A design that has no `case` line has one load case with no name, and one loading with an empty
// one.
pub data Design {
  joints: List<Joint> = [],
  beams: List<Beam> = [],
  cases: List<LoadCase> = [],
  loadings: List<Loading> = [],
  report_kind: ReportKind = :plain,
}

// Whether each joint has a beam that isn't pinned.
pub fn Design.find_rigid_joints(self) -> List<Bool> {
  var is_rigid = List.filled(@joints.size, false)
  for beam in @beams {
    if not beam.is_pinned { (is_rigid[beam.start], is_rigid[beam.end]) = (true, true) }
  }

  is_rigid
}

// What the report and the messages call a loading. A plain report's only one isn't called anything.
pub fn Design.title_of(self, loading: Size) -> Text? {
  name = @loadings[loading].name
  match @report_kind {
    :plain => none
    :one_case(shown) if shown == loading => "load case {name}"
    :every_loading | :one_case(_) => "loading {name}"
  }
}

// Adds the load case of this name as one more loading, and the only one to report. The others stay,
// since there mustn't be any figures if one of them moves the structure too far. Returns false if
// there's no such load case.
pub fn Design.single_out(edit self, name: [u8]) -> Bool {
  claim result == any case in old @cases { case.name?.bytes == name }

  // The loading that's reported has that load case once, and no other.
  claim if result {
    @report_kind is :one_case(only) and any index, case in @cases {
      case.name?.bytes == name
        and @loadings[only].factors.size == 1
        and @loadings[only].factors.get(index) == 1.0
    }
  }

  // The structure and the loads stay as they are, and no loading escapes its checks.
  claim identical(self, Design { ..old self, loadings: @loadings, report_kind: @report_kind })
  claim every index, loading in old @loadings { identical(@loadings[index], loading) }

  case = @cases.find_where(it => it.name?.bytes == name) else return false
  @report_kind = :one_case(@loadings.size)
  @loadings.push(alone(name.utf8_lossy(), case))
  true
}
