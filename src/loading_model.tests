// Load cases and combinations for frame_model, which treats each loading as a frame of its own.
import ./frame_model { Frame, Member, Node }

pub data Term { factor: F64, case: Int }

// Each load case is the same frame with other loads.
pub data Study { cases: List<Frame>, combinations: List<List<Term>> }

pub fn Study.design(self) -> Text {
  var text = @cases[0].structure()
  for n, case in @cases { text.add("case C{n}\n{case.load_lines()}") }
  for n, terms in @combinations {
    text.add("combination K{n} {terms.map(it => "{it.factor} C{it.case}").join(" ")}\n")
  }

  text
}

pub fn Study.stiffened(self, factor: F64) -> Study {
  Study { cases: @cases.map(case => case.stiffened(factor)), combinations: @combinations }
}

pub fn Study.name_of(self, loading: Int) -> Text {
  if @combinations.is_empty() { "C{loading}" } else { "K{loading}" }
}

pub fn Study.loadings(self) -> List<Frame> {
  if @combinations.is_empty() { @cases } else { @combinations.map(terms => @combined(terms)) }
}

fn Study.combined(self, terms: [Term]) -> Frame {
  var frame = copy @cases[0]
  for n, edit node in frame.nodes {
    for at, edit load in node.load {
      load = terms.sum(it => it.factor * @cases[it.case].nodes[n].load[at])
    }
  }

  for n, edit member in frame.members {
    member.weight = terms.sum(it => it.factor * @cases[it.case].members[n].weight)
    for at, edit load in member.line {
      load = terms.sum(it => it.factor * @cases[it.case].members[n].line[at])
    }
  }

  frame
}
