// Pictures of what grows or stands in the woodland. No two calls give quite the same one.
import math { tau }
import random { Rng }
import ../rules/vector { Vector }
import ../rules/woodland { Kind }
import ./paint { Color }
import ./picture { Layer, Shape, at, limb }

// How many pictures there are of each kind.
pub const variety = 12

// The colors of leaves in shade, in half light and in the sun. Msasas come into leaf in wine red
// and copper, and turn green over the weeks.
const wine: [Color; 3] = [0x6e2a30, 0x9c3b35, 0xc55a3e]
const copper: [Color; 3] = [0x96422a, 0xc4662d, 0xe5913f]
const amber: [Color; 3] = [0x8f6a26, 0xc09530, 0xe3bd4e]
const lime: [Color; 3] = [0x536b30, 0x7b9138, 0xa9b650]
const green: [Color; 3] = [0x34553a, 0x4f7540, 0x7c9a4a]

pub fn leaf_tones(kind: Kind, variant: Int) -> [Color; 3] {
  match kind {
    :msasa => [wine, copper, lime, amber, copper, green][variant % 6]
    :thicket => [green, lime][variant % 2]
    else => green
  }
}

pub fn picture_of(kind: Kind, variant: Int) -> List<Layer> {
  var rng = random.new(variant * 10 + Int(kind))
  match kind {
    :msasa => msasa(edit rng, leaf_tones(kind, variant))
    :acacia => acacia(edit rng)
    :baobab => baobab(edit rng)
    :thicket => thicket(edit rng, leaf_tones(kind, variant))
    :boulder => boulder(edit rng)
    :mound => mound(edit rng)
  }
}

fn wobble(edit rng: Rng, most: F64) -> F64 { most * (2.0 * rng.float() - 1.0) }

fn msasa(edit rng: Rng, tones: [Color; 3]) -> List<Layer> {
  (spread, lift) = (3.3 + wobble(edit rng, 0.6), 6.0 + wobble(edit rng, 0.6))
  tips = [-1.0, -0.55, 0.0, 0.5, 1.0].map(
    side => at(
      side * spread + wobble(edit rng, 0.3),
      lift + 1.9 * (1.0 - side * side) + wobble(edit rng, 0.6),
    )
  )
  wood(edit rng, tips, 0x4b3730, 0x6f5241) + foliage(edit rng, tips, at(1.75, 0.95), tones)
}

// This is a fever tree, which has yellow bark and a flat top.
fn acacia(edit rng: Rng) -> List<Layer> {
  tips = [-3.6, -1.4, 1.0, 3.4].map(
    x => at(x + wobble(edit rng, 0.4), 6.8 - x.abs() * 0.2 + wobble(edit rng, 0.45))
  )
  wood(edit rng, tips, 0x857338, 0xbba856) + foliage(edit rng, tips, at(2.1, 0.5), green)
}

// A trunk that forks above the headroom, with a bough out to each tip.
fn wood(edit rng: Rng, tips: [Vector], bark: Color, lit_bark: Color) -> List<Layer> {
  bend = wobble(edit rng, 0.14)
  fork = at(wobble(edit rng, 0.18), 3.8)
  trunk = [
    at(0.0, 0.0),
    at(0.0, 0.4),
    at(bend * 0.8, 1.2),
    at(bend, 2.0),
    at(fork.x * 0.7, 3.0),
    fork,
  ]
  var limbs: List<Shape> = [limb(trunk, 0.26, 0.18), limb([at(0.0, 0.0), at(0.0, 0.5)], 0.38, 0.22)]
  for tip in tips {
    elbow = fork.toward(tip, 0.5) + at(wobble(edit rng, 0.35), wobble(edit rng, 0.3))
    limbs.push(limb([fork - at(0.0, 0.15), elbow, tip], 0.12, 0.035))
    limbs.push(limb([elbow, tip + at(wobble(edit rng, 1.2), 0.0)], 0.05, 0.02))
  }

  [
    Layer { color: bark, shapes: limbs },
    Layer { color: lit_bark, shapes: [limb(trunk.map(joint => joint + at(0.13, 0.0)), 0.1, 0.02)] },
  ]
}

// A clump of leaves at each place, with smaller and lighter ones where the sun catches it.
fn foliage(edit rng: Rng, places: [Vector], size: Vector, tones: [Color; 3]) -> List<Layer> {
  List.filled_by(3, level => {
    (shrink, shift) = (1.0 - 0.22 * F64(level), at(0.08 * size.x, 0.25 * size.y) * F64(level))
    Layer {
      color: tones[level],
      shapes: places.map(place => clump(edit rng, place + shift, size * shrink)),
    }
  })
}

fn clump(edit rng: Rng, middle: Vector, size: Vector) -> Shape {
  :rounded(List.filled_by(26, i => {
    angle = tau * (F64(i) + wobble(edit rng, 0.35)) / 26.0
    reach = (if i % 2 == 0 { 1.02 } else { 0.8 }) + wobble(edit rng, 0.09)
    middle + at(angle.cos() * size.x, angle.sin() * size.y) * reach
  }))
}

fn baobab(edit rng: Rng) -> List<Layer> {
  flank = [
    at(2.38, 0.0), at(2.15, 0.35), at(2.05, 1.0), at(2.1, 2.4), at(2.02, 3.8), at(1.78, 5.4),
    at(1.55, 6.8), at(1.6, 7.6),
  ]
  var boughs = List<Shape>()
  for lean in [-1.15, -0.6, -0.05, 0.55, 1.1] {
    add_boughs(edit boughs, edit rng, at(lean, 7.2), lean, 3)
  }

  folds = [-1.5, -0.85, 0.75, 1.4].map(
    x => limb(
      [at(x * 1.15, 0.0), at(x, 1.0), at(x * 1.03, 3.0), at(x * 0.8, 6.0 + wobble(edit rng, 1.0))],
      0.07,
      0.0,
    )
  )
  [
    Layer { color: 0x7d625c, shapes: boughs },
    Layer { color: 0x7d625c, shapes: [:polygon(flank + flank.reversed().map(p => at(-p.x, p.y)))] },
    Layer {
      color: 0x9c7d6e,
      shapes: [:polygon(flank[..7] + flank.reversed().map(p => at(-p.x * 0.55 + p.y * 0.1, p.y)))],
    },
    Layer { color: 0x6e5551, shapes: folds },
  ]
}

fn add_boughs(edit boughs: List<Shape>, edit rng: Rng, from: Vector, lean: F64, forks: Int) {
  course = at(lean.sin(), lean.cos()) * (0.7 + 0.55 * F64(forks))
  girth = 0.07 * 2.0.powi(forks)
  boughs.push(limb([from - course * 0.08, from + course], girth, girth * 0.55))
  if forks == 0 { return }
  for turn in [-0.5, 0.5] {
    add_boughs(
      edit boughs,
      edit rng,
      from + course,
      lean * 0.9 + turn + wobble(edit rng, 0.25),
      forks - 1,
    )
  }
}

fn thicket(edit rng: Rng, tones: [Color; 3]) -> List<Layer> {
  upper = [at(-0.7, 1.6), at(0.7, 1.45), at(0.0, 1.85)].map(
    place => place + at(wobble(edit rng, 0.18), wobble(edit rng, 0.45))
  )
  lower = [at(-0.9, 0.62), at(0.9, 0.62), at(wobble(edit rng, 0.2), 0.7)]
  foliage(edit rng, upper, at(1.0, 0.8), tones) + foliage(edit rng, lower, at(0.98, 0.78), tones)
}

fn boulder(edit rng: Rng) -> List<Layer> {
  peak = at(wobble(edit rng, 0.5), 1.9 + wobble(edit rng, 0.4))
  (left, right) = (at(-1.3, 1.2 + wobble(edit rng, 0.3)), at(1.25, 1.3 + wobble(edit rng, 0.3)))
  ridge = at(wobble(edit rng, 0.3) - 0.3, 1.1)
  [
    Layer {
      color: 0x7b7070,
      shapes: [
        :polygon([
          at(-1.45, 0.0),
          at(-1.58, 0.4),
          left,
          peak - at(0.5, 0.1),
          peak,
          right,
          at(1.5, 0.0),
        ]),
      ],
    },
    Layer {
      color: 0x9a8c83,
      shapes: [:polygon([at(-0.5, 0.0), ridge, peak, right, at(1.58, 0.5), at(1.5, 0.0)])],
    },
    Layer { color: 0xbbab98, shapes: [:polygon([ridge, peak, right, at(0.6, 1.0)])] },
  ]
}

// A termite mound.
fn mound(edit rng: Rng) -> List<Layer> {
  peaks = [at(-0.42, 1.6), at(0.0, 3.0), at(0.45, 1.2)].map(
    peak => peak + at(0.0, wobble(edit rng, 0.35))
  )
  [
    Layer { color: 0x96502f, shapes: peaks.map(peak => spire(peak, 0.62)) },
    Layer { color: 0xbd7040, shapes: peaks.map(peak => spire(peak + at(0.08, -0.06), 0.36)) },
  ]
}

fn spire(peak: Vector, reach: F64) -> Shape {
  flank = [at(1.0, 0.0), at(1.0, 0.0), at(0.6, 0.3), at(0.55, 0.55), at(0.3, 0.7), at(0.22, 1.0)]
  corners = flank + flank.reversed().map(corner => at(-corner.x, corner.y))
  :rounded(corners.map(corner => at(peak.x + corner.x * reach, corner.y * peak.y)))
}

// A tuft of grass, which now and then has wild flowers in it. It's too short to hide a perch, or an
// animal in its glade.
pub fn tuft(variant: Int) -> List<Layer> {
  var rng = random.new(variant)
  tips = List.filled_by(11, i => {
    lean = F64(i - 5) / 5.0
    at(lean * 0.32 + wobble(edit rng, 0.06), 0.41 - 0.17 * lean.abs() + wobble(edit rng, 0.09))
  })

  blades =
    tips.map(tip => limb([at(tip.x * 0.5, 0.0), at(tip.x * 0.7, tip.y * 0.6), tip], 0.012, 0.0))
  tones: [Color; 4] = [0x97923e, 0xecce80, 0xb88a3a, 0xe4bf68]
  grass = Layer { color: tones[variant % 4], shapes: blades }
  if variant > 0 { return [grass] }
  flowers = [2, 5, 7].map(i => clump(edit rng, tips[i], at(0.035, 0.03)))
  [grass, Layer { color: 0xcf4a30, shapes: flowers }]
}
