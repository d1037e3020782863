// Pictures of the animals, which face right. The numbers are centimeters.
import ../rules/wildlife { Species }
import ./paint { Color }
import ./picture { Layer, at, dots, limb, lines, patch }

const black: Color = 0x221b19
const white: Color = 0xf7f2e6

// `stride` swings the legs, from -1 to 1.
pub fn picture_of(species: Species, stride: F64) -> List<Layer> {
  match species {
    :elephant => elephant(stride)
    :giraffe => giraffe(stride)
    :zebra => zebra(stride)
    :kudu => kudu(stride)
    :sable => sable(stride)
    :impala => impala(stride)
    :warthog => warthog(stride)
    :baboon => baboon(stride)
    :hornbill => hornbill(stride)
    :badger => badger(stride)
  }
}

// A pair of legs under each hip. Those on the far side are darker, and swing the other way.
fn legs(
  hips: [F64],
  top: F64,
  girths: (F64, F64),
  colors: (Color, Color),
  stride: F64,
) -> List<Layer> {
  [(colors.1, -1.0), (colors.0, 1.0)].map(((color, side)) => Layer {
    color,
    shapes: hips.map(hip => {
      swing = side * top * (0.07 + 0.17 * stride * hip.sign())
      knee = at(hip + swing * 0.6 + hip.sign() * top * 0.04, top * 0.48)
      joints = [at(hip, top), knee, at(hip + swing, 0.0)]
      limb(joints.map(joint => joint / 100.0), girths.0 / 200.0, girths.1 / 200.0)
    }),
  })
}

fn elephant(stride: F64) -> List<Layer> {
  legs([-145.0, 55.0], 170.0, (84.0, 52.0), (0x857d7a, 0x675f5f), stride) + [
    lines(0x675f5f, 7.0, "M -196,240 Q -228,200 -222,125"),
    patch(
      0x857d7a,
      "M -200,190 C -215,290 -130,315 -60,300 C 0,292 40,322 90,312 C 140,335 200,305 208,240"
        + " C 215,190 222,130 228,85 C 232,60 248,58 258,72 L 266,58 C 245,28 208,40 200,82"
        + " C 192,120 180,160 160,182 Q 125,180 105,165 C 80,105 -60,95 -130,120 Q -192,130 -200,190 Z",
    ),
    patch(
      0x6d6564,
      "M 125,300 C 70,335 10,300 22,245 C 30,205 60,165 88,158 C 120,180 138,240 125,300 Z",
    ),
    patch(
      0x7c716f,
      "M 120,290 C 76,316 32,290 40,248 C 46,218 68,188 88,180 C 112,198 128,244 120,290 Z",
    ),
    lines(0x6d6564, 2.5, "M 196,140 l 20,2 M 201,118 l 18,2 M 205,97 l 17,2"),
    patch(white, "M 172,192 C 195,158 228,150 258,168 C 230,132 182,140 158,182 Z"),
    dots(black, 9.0, "170,250"),
  ]
}

fn giraffe(stride: F64) -> List<Layer> {
  legs([-78.0, 52.0], 225.0, (36.0, 9.0), (0xeed49c, 0xc9a86f), stride) + [
    lines(0x6b3d1e, 6.0, "M -102,245 Q -122,200 -120,135 M 132,484 l -6,24 M 143,484 l -2,24"),
    lines(0x8f4f22, 12.0, "M 30,314 L 116,468"),
    patch(
      0xeed49c,
      "M -105,215 C -112,262 -70,278 -20,288 C 10,296 30,312 45,335 L 118,470"
        + " Q 130,494 154,480 L 196,452 Q 202,434 184,436 L 142,442 C 120,390 98,320 84,262"
        + " C 82,215 55,192 20,192 C -30,188 -95,180 -105,215 Z",
    ),
    patch(0xeed49c, "M 126,474 Q 108,494 96,490 Q 102,470 124,466 Z"),
    dots(
      0xa85c26,
      27.0,
      "-84,238 -54,256 -22,266 10,275 42,288 -56,224 -24,232 8,241 40,253 26,213 57,226",
    ),
    dots(
      0xa85c26,
      19.0,
      "-84,208 -6,208 -37,204 68,270 70,306 54,322 80,336 76,360 98,378 104,403",
    ),
    dots(0xa85c26, 13.0, "120,422 118,443 132,455"),
    dots(black, 7.0, "155,467 192,447"),
  ]
}

fn zebra(stride: F64) -> List<Layer> {
  legs([-68.0, 42.0], 100.0, (26.0, 7.0), (white, 0xaaa398), stride) + [
    lines(black, 5.0, "M -92,128 Q -108,110 -106,66"),
    lines(black, 15.0, "M 32,146 Q 58,176 90,184"),
    patch(
      white,
      "M -95,110 C -98,148 -60,150 -25,141 Q 10,138 32,144 Q 60,172 88,180 L 90,202 L 102,182"
        + " Q 118,172 142,136 Q 142,120 126,122 L 94,140 Q 78,126 66,96 C 50,68 -20,68 -52,82"
        + " Q -90,76 -95,110 Z",
    ),
    lines(
      black,
      6.0,
      "M -91,122 Q -70,128 -56,141 M -91,106 Q -56,112 -40,140 M -84,92 Q -42,96 -25,138"
        + " M -34,82 Q -14,104 -10,137 M -10,78 Q 4,104 4,138 M 12,78 Q 20,106 18,139"
        + " M 31,81 Q 38,110 32,141 M 50,88 Q 54,120 44,150 M 67,108 L 57,161 M 80,128 L 70,169"
        + " M 92,144 L 83,175",
    ),
    lines(black, 3.5, "M 103,139 l 4,14 M 113,134 l 8,18"),
    dots(black, 19.0, "133,131"),
    dots(black, 6.0, "109,164"),
  ]
}

// The kudu and the sable have the same build.
fn antelope(coat: Color, shade: Color, stride: F64) -> List<Layer> {
  legs([-63.0, 44.0], 108.0, (24.0, 5.0), (coat, shade), stride) + [
    lines(shade, 6.0, "M -83,130 Q -96,116 -94,86"),
    patch(
      coat,
      "M -85,115 C -88,145 -55,150 -20,144 C 10,142 25,156 45,154 C 60,165 70,185 80,202"
        + " Q 95,215 108,202 L 134,180 Q 137,167 122,169 L 98,174 C 88,155 80,130 66,108"
        + " C 55,84 20,82 -10,85 C -35,86 -45,95 -58,92 Q -82,90 -85,115 Z",
    ),
    patch(shade, "M 86,202 C 72,218 60,220 54,216 C 58,202 70,194 84,195 Z"),
  ]
}

fn kudu(stride: F64) -> List<Layer> {
  antelope(0x8f7b68, 0x6b5a4c, stride) + [
    lines(
      white,
      2.4,
      "M -56,143 q -8,-18 -4,-36 M -38,144 q -6,-22 -2,-44 M -20,142 q -4,-24 0,-48"
        + " M -2,143 q -2,-24 2,-48 M 16,147 q 0,-22 3,-42 M 114,194 l -4,-8",
    ),
    patch(0x54453a, "M 96,172 Q 96,140 72,116 Q 82,150 96,172 Z"),
    lines(
      0x43362d,
      5.5,
      "M 92,208 C 68,222 102,234 82,246 C 56,256 84,270 64,286"
        + " M 99,208 C 86,224 118,234 102,248 C 80,260 108,272 92,286",
    ),
    dots(black, 5.5, "103,195 131,176"),
  ]
}

fn sable(stride: F64) -> List<Layer> {
  antelope(0x352a28, black, stride) + [
    patch(
      white,
      "M -46,92 Q -4,106 36,86 Q -6,78 -46,92 Z M 100,176 L 130,181 Q 134,168 122,169 Z",
    ),
    lines(white, 3.5, "M 106,197 L 126,182"),
    lines(black, 8.0, "M 28,154 Q 56,160 76,198"),
    lines(0x594639, 6.0, "M 94,208 C 92,258 50,274 20,244 M 100,207 C 104,262 62,288 28,264"),
  ]
}

fn impala(stride: F64) -> List<Layer> {
  legs([-48.0, 32.0], 86.0, (17.0, 3.5), (0xb9632c, 0x8f4a22), stride) + [
    patch(
      0xb9632c,
      "M -64,92 C -66,114 -40,116 -14,111 Q 16,110 34,115 Q 52,128 60,155 Q 72,166 82,157"
        + " L 102,141 Q 104,132 93,133 L 74,137 Q 66,108 50,84 C 36,66 -10,68 -36,75 Q -62,72 -64,92 Z",
    ),
    patch(0xdb9a58, "M -44,92 Q 0,98 44,88 C 30,68 -10,69 -36,76 Z"),
    patch(white, "M -32,75 Q 0,82 28,73 Q 0,66 -32,75 Z"),
    patch(0x8f4a22, "M 64,156 Q 50,172 41,168 Q 46,152 62,150 Z"),
    lines(
      black,
      3.5,
      "M 70,162 C 70,180 46,184 52,198 L 60,216 M 76,161 C 82,180 62,186 68,200 L 78,215"
        + " M -59,102 q -3,-10 1,-20",
    ),
    dots(black, 4.5, "79,151 100,138"),
  ]
}

fn warthog(stride: F64) -> List<Layer> {
  legs([-42.0, 26.0], 44.0, (18.0, 6.0), (0x74645c, 0x54463f), stride) + [
    lines(0x54463f, 3.0, "M -58,64 Q -70,84 -66,114"),
    lines(0x4a2e1e, 9.0, "M -22,80 Q 14,92 44,84 M -66,112 l 1,6"),
    patch(
      0x74645c,
      "M -62,54 C -62,84 -20,80 10,83 L 40,82 L 40,98 L 54,82 Q 70,66 92,44 L 90,26"
        + " Q 62,26 44,38 C 20,26 -20,28 -36,34 Q -60,32 -62,54 Z",
    ),
    lines(0x54463f, 6.0, "M 92,42 L 90,28 M 62,56 h 1"),
    patch(white, "M 72,33 Q 92,42 80,66 Q 82,46 68,40 Z"),
    dots(black, 4.5, "58,69"),
  ]
}

fn baboon(stride: F64) -> List<Layer> {
  legs([-36.0, 26.0], 62.0, (20.0, 8.0), (0x84703f, 0x63522e), stride) + [
    lines(0x84703f, 6.0, "M -44,72 Q -58,102 -70,96 Q -86,76 -86,40"),
    patch(
      0x84703f,
      "M -50,62 C -50,84 -14,82 8,92 Q 24,100 36,100 C 44,116 68,112 70,96 L 62,74"
        + " Q 46,68 40,54 C 20,42 -4,54 -24,54 Q -48,44 -50,62 Z",
    ),
    patch(0x3d312d, "M 58,101 L 70,100 L 74,92 L 89,85 Q 90,74 80,74 L 60,78 Q 54,90 58,101 Z"),
    dots(0x63522e, 8.0, "46,98"),
    dots(0xe9b949, 3.5, "65,96"),
  ]
}

fn hornbill(stride: F64) -> List<Layer> {
  legs([-4.0], 42.0, (7.0, 3.5), (black, black), stride) + [
    patch(
      black,
      "M -76,34 L -40,60 C -24,80 4,78 14,82 C 14,116 40,116 46,102 L 38,80"
        + " C 36,40 0,28 -34,42 L -70,24 Z",
    ),
    lines(0x4d4645, 2.0, "M 10,66 Q -6,46 -36,52"),
    patch(0x3d3635, "M 42,108 Q 66,108 78,82 Q 60,92 42,92 Z"),
    patch(0xdc3226, "M 30,92 C 22,70 48,66 46,90 Z"),
    dots(0xdc3226, 12.0, "35,101"),
    dots(white, 3.5, "35,101"),
  ]
}

fn badger(stride: F64) -> List<Layer> {
  legs([-34.0, 28.0], 28.0, (19.0, 11.0), (black, 0x100c0b), stride) + [
    lines(black, 10.0, "M -48,40 Q -66,40 -72,54"),
    patch(
      black,
      "M -54,34 C -54,62 10,62 38,50 Q 60,50 76,30 Q 60,20 40,22 C 10,12 -52,10 -54,34 Z",
    ),
    patch(white, "M -55,38 C -50,66 10,64 38,52 Q 54,52 63,43 C 20,36 -20,34 -55,38 Z"),
    patch(0xb5b0a8, "M -52,44 C -42,66 10,64 38,52 C 10,44 -20,41 -52,44 Z"),
    dots(white, 2.5, "62,36"),
  ]
}
