// What she's looking through. `power` is how many times larger everything looks, and `range` is how
// many times further off she can make things out.
pub table Optics | power: F64 | range: F64 {
  eyes           | 1.0        | 1.0
  binoculars     | 3.0        | 2.0
}
