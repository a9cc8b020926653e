// A block's fingerprint is a hash of everything that its factored values depend on: its shape, its
// coefficients, its least pivots, and the fingerprints of the earlier blocks that its update reads.
// So a stored block is valid for any design that gives it the same fingerprint, and nobody has to
// work out what changed between two designs.
import sha256
import ./equations { Equations }

pub type Fingerprint = [u8; 32]

pub fn of_blocks(equations: Equations) -> List<Fingerprint> {
  claim result.size == equations.shapes.size

  var fingerprints = List<Fingerprint>()
  for index, shape in equations.shapes {
    var inputs = List<u8>()
    inputs.put_le64(u64(index))
    inputs.put_le64(u64(shape.first_column))
    for earlier in fingerprints[shape.first_needed()..] { inputs.extend(earlier) }
    for least in equations.least_pivots(index) { inputs.put_le64(least.bits()) }

    // Most coefficients are zero, and leaving them out keeps a restart quick.
    for at, column in equations.assemble(index).columns {
      for row, coefficient in column {
        if coefficient.bits() == 0 { continue }
        inputs.put_le64(u64(at * column.size + row))
        inputs.put_le64(coefficient.bits())
      }
    }

    fingerprints.push(sha256.sha256(inputs))
  }

  fingerprints
}
