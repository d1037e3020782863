// The hollow in a baobab, with its combs and its bees, and what her work does to them.
import browser
import math { pi, tau }
import ../rules/harvest { Harvest }
import ../rules/outing { Outing }
import ../rules/vector { Vector }
import ../rules/camera { Camera }
import ../rules/woodland { nest_height }
import ./area { Area }
import ./paint { Pen, css, fill_oval, noise, stroke_line }
import ./picture { at }

// Where the combs hang, in meters from the nest's middle. The last of them is the first to be cut.
const comb_places = [
  at(0.0, 0.0), at(-0.28, 0.22), at(0.28, 0.22), at(0.0, 0.47), at(-0.28, -0.25), at(0.28, -0.25),
  at(0.0, -0.47),
]

const combs_in_other_nests = 3
const bee_count = 44

// A sting reddens the picture's edges for this many milliseconds.
const sting_time = 1500

// Angry bees fly this many times as fast as busy ones.
const angry_pace = 2.5

type Mood = busy | calm | angry

pub fn draw(pen: Pen, lens: Camera, tree: Vector, trip: Outing, clock: F64) {
  depth = lens.depth_of(tree)
  (middle, scale, hazy) =
    (lens.pixel(tree, height: nest_height), lens.focal / depth, paint.haziness(lens.seeming(depth)))
  pen.save()
  pen.transform(scale, 0, 0, -scale, middle.x, middle.y)
  pen.global_alpha = opacity(lens, tree)
  if tree == trip.plan.nest.tree {
    haul = trip.haul
    for puff in haul.puffs { draw_smoke(pen, haul.now - puff) }
    if mood_of(trip) == :angry { draw_streaks(pen, trip.seconds) }
    draw_hollow(pen, haul.in_nest, hazy)
    if haul.cut is some(began) {
      draw_cut(pen, comb_places[haul.in_nest - 1], haul.now - began)
    }

    draw_bees(pen, mood_of(trip), trip.seconds)
  } else {
    draw_hollow(pen, combs_in_other_nests, hazy)
    draw_bees(pen, :busy, clock)
  }

  pen.restore()
}

// The bees don't give their tree away from far off, even through binoculars.
fn opacity(lens: Camera, tree: Vector) -> F64 {
  ((30.0 - lens.depth_of(tree)) / 10.0).clamp(0.0, 1.0)
}

// The part of the picture that has the combs in it.
pub fn area_of(lens: Camera, tree: Vector) -> Area {
  Area {
    middle: lens.pixel(tree, height: nest_height),
    half: at(0.4, 0.68) * (lens.focal / lens.depth_of(tree)),
  }
}

fn mood_of(trip: Outing) -> Mood {
  if not trip.is_nest_found { return :busy }
  if trip.haul.is_calm() { :calm } else { :angry }
}

fn draw_hollow(pen: Pen, combs: Int, hazy: F64) {
  fill_oval(pen, at(0.0, 0.0), 0.6, 0.9, css(0x6e5551, hazy: hazy))
  fill_oval(pen, at(0.0, 0.0), 0.48, 0.76, css(0x2a1a16, hazy: hazy))
  for place in comb_places[..combs] { draw_comb(pen, place, at(0.125, 0.21), hazy) }
}

// `half` is half its width and half its height.
pub fn draw_comb(pen: Pen, middle: Vector, half: Vector, hazy: F64) {
  (rim, cell) = (css(0xc9821c, hazy: hazy), min(half.x, half.y) * 0.2)
  fill_oval(pen, middle, half.x, half.y, rim)
  fill_oval(pen, middle, half.x - cell, half.y - cell, css(0xf6bd3c, hazy: hazy))
  for i in 0..6 {
    offset = vector.along(tau * F64(i) / 6.0) * 0.52
    fill_oval(pen, middle + at(offset.x * half.x, offset.y * half.y), cell, cell, rim)
  }
}

data Billow { middle: Vector, radius: F64, opacity: F64 }

// A puff's smoke lasts as long as its calm. It's painted before the nest, and stays within the
// trunk's outline, so all that it can cover is bark.
fn billows(age: Int) -> List<Billow> {
  if age >= harvest.calm_time { return [] }
  seconds = F64(age) / 1000.0
  (spread, left) = (1.0 - 0.7 * (-3.0 * seconds).exp(), F64(harvest.calm_time - age) / 1000.0)
  List.filled_by(22, i => {
    (number, side) = (F64(i), if i % 2 == 0 { 1.0 } else { -1.0 })
    rise = (number / 22.0 + 0.09 * seconds).floor_mod(1.0)
    across = side * (0.15 + (0.45 + 0.5 * noise(number, 4.0)) * (pi * rise).sin())
    Billow {
      middle: at(across * spread, 3.3 * rise * spread - 1.5),
      radius: 0.3 + 0.25 * noise(number, 5.0),
      opacity: 0.55 * min(left / 2.0, 1.0) * min(5.0 * min(rise, 1.0 - rise), 1.0),
    }
  })
}

fn draw_smoke(pen: Pen, age: Int) {
  for billow in billows(age) {
    color = css(0xe9edf0, opacity: billow.opacity)
    fill_oval(pen, billow.middle, billow.radius, billow.radius, color)
  }
}

// A knife saws at the comb, and a ring round the hollow fills clockwise.
fn draw_cut(pen: Pen, comb: Vector, age: Int) {
  share = F64(age) / F64(harvest.cut_time)
  for (color, width, end) in [("#2a1a16", 0.14, 1.0), ("#8fe06a", 0.09, share)] {
    ring = List.filled_by(49, i => vector.along(tau * end * F64(i) / 48.0))
    stroke_line(pen, ring.map(point => at(0.66 * point.x, -0.96 * point.y)), color, width)
  }

  tip = comb + at(0.06 * (F64(age) / 70.0).sin() - 0.12, 0.2)
  stroke_line(pen, [tip, tip + at(0.3, 0.0)], "#eef2f5", 0.045)
  stroke_line(pen, [tip + at(0.32, 0.0), tip + at(0.48, 0.0)], paint.rust, 0.06)
}

// Calm bees settle round the hollow. Angry ones race about.
fn draw_bees(pen: Pen, mood: Mood, clock: F64) {
  for bee in 0..bee_count {
    number = F64(bee)
    place = match mood {
      :busy => flight(number, clock)
      :angry => flight(number, angry_pace * clock)
      :calm => {
        seat = vector.along(tau * number / F64(bee_count) + 0.05 * (clock + number).sin())
        at(0.8 * seat.x, 1.1 * seat.y) * (1.0 + 0.15 * noise(number, 3.0))
      }
    }

    if mood != :calm {
      fill_oval(pen, place + at(0.0, 0.03), 0.02, 0.028, "#fdf8e6")
    }

    fill_oval(pen, place, 0.042, 0.026, "#f2b32c")
    fill_oval(pen, place, 0.012, 0.026, "#2a1a16")
  }
}

// Each angry bee leaves a red streak. These go behind the hollow, so its combs can be counted.
fn draw_streaks(pen: Pen, clock: F64) {
  for bee in 0..bee_count {
    trail = List.filled_by(4, i => flight(F64(bee), angry_pace * clock - 0.05 * F64(i)))
    stroke_line(pen, trail, "#e02410", 0.028)
  }
}

fn flight(number: F64, clock: F64) -> Vector {
  (range, turn) =
    (0.4 + 1.5 * noise(number, 1.0), clock * (1.0 + 1.6 * noise(number, 2.0)) + number)
  at(turn.sin(), 0.7 * (turn * 1.37 + number).cos()) * range
}

pub fn draw_sting(pen: Pen, lens: Camera, haul: Harvest) {
  age = haul.now - (haul.stings.last() else return)
  if age >= sting_time { return }
  pen.save()
  pen.transform(lens.width / 2.0, 0, 0, lens.height / 2.0, lens.width / 2.0, lens.height / 2.0)
  flush = pen.create_radial_gradient(0, 0, 0.6, 0, 0, 1.3)
  flush.add_color_stop(0, css(0xd0140a, opacity: 0.0))
  flush.add_color_stop(1, css(0xd0140a, opacity: 0.9 * (1.0 - F64(age) / F64(sting_time))))
  pen.fill_style = flush
  pen.fill_rect(-1, -1, 2, 2)
  pen.restore()
}
