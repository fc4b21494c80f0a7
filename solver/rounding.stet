// Terms and lemmas about floats, for the proofs that the solver's numbers stay in range. Nothing
// here is compiled.
import vectors { Vec2 }

// The prover follows rounding only far from the ends of the range of floats. This leaves room for
// the difference of two points that are within 1e20 of zero.
pub spec fn is_moderate(vector: Vec2<F64>) -> Bool {
  vector.x.abs() <= 3e20
    and vector.y.abs() <= 3e20
    and (vector.x.abs() >= 1e-20 or vector.y.abs() >= 1e-20)
}

pub spec fn is_unit(vector: Vec2<F64>, tolerance: F64) -> Bool {
  vector.x.abs() <= 1.001
    and vector.y.abs() <= 1.001
    and (vector.length_squared() - 1.0).abs() <= tolerance
}

// The prover can't follow std's `sin`, `cos` and `atan2`, so the claims that depend on them have
// this as a condition. It's less than their documentation promises, and rounding.tests tries it.
pub spec fn trig_is_accurate() -> Bool {
  (every angle: F64 {
    if angle.abs() <= 1e6 { is_unit(Vec2 { x: angle.cos(), y: angle.sin() }, 1e-14) }
  })
    and (every v: Vec2<F64> {
      if v.x.abs() <= 3.0 and v.y.abs() <= 3.0 { v.y.atan2(v.x).abs() <= 3.2 }
    })
}

pub proof fn scales_to_about_one(vector: Vec2<F64>) {
  require is_moderate(vector)

  spec largest = vector.max_abs_component()
  spec scaled = vector / largest
  claim 1e-20 <= largest <= 3e20 and vector.x.abs() <= largest and vector.y.abs() <= largest
  claim scaled.x.abs() <= 1.0001 and scaled.y.abs() <= 1.0001 and 0.995 <= scaled.length() <= 1.415

  prove 1e-20 <= largest <= 3e20 and vector.x.abs() <= largest and vector.y.abs() <= largest
  prove vector.x.abs() == largest or vector.y.abs() == largest
  prove scaled.x.abs() <= 1.0001 and scaled.y.abs() <= 1.0001
  prove scaled.x.abs() >= 0.9999 or scaled.y.abs() >= 0.9999
}

pub proof fn multiplies_back(part: F64, largest: F64, size: F64) {
  require 1e-20 <= largest <= 3e20, part.abs() <= largest, 0.995 <= size <= 1.415

  claim (part / largest / size * (largest * size) - part).abs() <= 1e-14 * largest
}

pub proof fn turns_evenly(direction: Vec2<F64>, cos_sin: Vec2<F64>) {
  claim if is_unit(direction, 1e-14) and is_unit(cos_sin, 1e-14) {
    is_unit(direction.rotate(cos_sin), 1e-12)
  }
}

pub proof fn atan2_is_small(v: Vec2<F64>) {
  claim if trig_is_accurate() and v.x.abs() <= 3.0 and v.y.abs() <= 3.0 {
    v.y.atan2(v.x).abs() <= 3.2
  }
}
