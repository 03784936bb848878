// The things that can be twanged. Throughout the program, lengths are in millimeters, masses are in
// grams and times are in seconds. In those units a pascal needs no conversion.

// `modulus` is Young's, in pascals, and `density` is in grams a cubic centimeter. `fading` is how
// fast the material soaks up a swing, as the rate of an exponential decay. `ring` is how long its
// overtones last, and `brightness` is how loud each of them is beside the one below.
pub table Material | modulus: F64 | density: F64 | fading: F64 | ring: F64 | brightness: F64 {
  acrylic          | 3.2e9        | 1.19         | 0.95        | 0.014     | 0.7
  beech            | 1.1e10       | 0.72         | 1.05        | 0.008     | 0.55
  stainless        | 1.93e11      | 7.9          | 0.6         | 0.08      | 0.65
  spring_steel     | 2.1e11       | 7.85         | 0.4         | 0.06      | 0.85
}

// A spoon is a strip with a heavy bowl at its free end. `bowl` is the length of that.
pub table Strip | label: Str | material: Material | length: F64 | width: F64 | thickness: F64
    | bowl: F64 {
  plastic_ruler | "Plastic ruler" | :acrylic      | 300.0 | 30.0 | 2.5  | 0.0
  wooden_ruler  | "Wooden ruler"  | :beech        | 300.0 | 28.0 | 2.4  | 0.0
  spoon         | "Spoon"         | :stainless    | 220.0 | 9.0  | 1.8  | 50.0
  hacksaw_blade | "Hacksaw blade" | :spring_steel | 300.0 | 12.5 | 0.65 | 0.0
}

// How far the spoon's bowl hangs below its handle.
pub const bowl_depth = 9.0

// What the bowl weighs, over and above a plain strip of its length.
pub fn Strip.bowl_grams(self) -> F64 { @bowl * 0.24 }

// The least that can hang over the edge. A bowl has to be clear of the desk.
pub fn Strip.shortest(self) -> F64 { @bowl + 5.0 }

claim every strip: Strip {
  strip.shortest() == (if strip == :spoon { 55.0 } else { 5.0 })
}

// The most that can hang over the edge, which leaves enough on the desk to hold.
pub fn Strip.longest(self) -> F64 { @length - 80.0 }

// The strip's resistance to bending, which engineers write as EI.
pub fn Strip.rigidity(self) -> F64 {
  claim 5e10 <= result <= 1e12

  @material.modulus * @width * (@thickness * @thickness * @thickness) / 12.0
}

pub fn Strip.grams_a_millimeter(self) -> F64 {
  claim 0.04 <= result <= 0.2

  @material.density / 1000.0 * @width * @thickness
}
