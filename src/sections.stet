// The properties of solid cross-sections, from their sizes in meters.
import math { pi }
import ./design { Section }

pub fn rectangle(width: F64, depth: F64) -> Section {
  area = width * depth
  (thin, thick) = if width < depth { (width, depth) } else { (depth, width) }
  ratio = thin / thick

  // This is Roark's approximation of Saint-Venant's series.
  torsion_factor = 1.0 / 3.0 - 0.21 * ratio * (1.0 - ratio.powi(4) / 12.0)
  Section {
    area,
    shear_area: area * 5.0 / 6.0,
    inertia_y: area * depth * depth / 12.0,
    inertia_z: area * width * width / 12.0,
    torsion_constant: torsion_factor * area * thin * thin,
  }
}

pub fn round(diameter: F64) -> Section {
  area = pi * diameter * diameter / 4.0
  inertia = area * diameter * diameter / 16.0
  Section {
    area,
    shear_area: 0.9 * area,
    inertia_y: inertia,
    inertia_z: inertia,
    torsion_constant: 2.0 * inertia,
  }
}

test "the properties match a handbook's" {
  plank = rectangle(1.0, 2.0)
  expect plank.inertia_y.is_near(0.6667, 1e-3) and plank.inertia_z.is_near(0.1667, 1e-3)
  expect plank.torsion_constant.is_near(0.229 * 2.0, 2e-3)
  expect rectangle(2.0, 1.0).torsion_constant == plank.torsion_constant
  expect rectangle(1.0, 1.0).torsion_constant.is_near(0.141, 2e-3)

  pole = round(2.0)
  expect pole.area == pi and pole.inertia_y == pi / 4.0 and pole.torsion_constant == pi / 2.0
}

test "a rectangle's torsion constant is within 0.5% of Saint-Venant's series" {
  long = each(1.0, 1.2, 1.5, 2.0, 3.0, 5.0, 10.0, 100.0)
  var series = 0.0
  for odd in 1..100 by 2 {
    series += (F64(odd) * pi * long / 2.0).tanh() / F64(odd).powi(5)
  }

  exact = long / 3.0 * (1.0 - 192.0 / pi.powi(5) / long * series)
  expect rectangle(1.0, long).torsion_constant.is_near(exact, 0.005 * exact)
}
