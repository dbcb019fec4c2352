// Invents a portrait, by painting soft shapes over each other from the back to the front.
//
// The middle of the picture is at (0, 0), and y runs down from -1 to 1. Light runs from 0 to 1.
import parallel
import random
import shading { mix, noise, smoothstep, vec2 }
import ./picture { Picture }

// The picture's own proportions, which are those of the board for a thousand sets.
pub const width_share = 11
pub const height_share = 16

data Sitter {
  face_width: F32,
  hair_length: F32,
  hair_light: F32,
  parting: F32,
  smile: F32,
  gaze: F32,
  has_glasses: Bool,
  is_mirrored: Bool,
}

fn Sitter.new(seed: Int) -> Sitter {
  var rng = random.stream(seed, 1)
  Sitter {
    face_width: between(edit rng, 0.35, 0.40),
    hair_length: between(edit rng, 0.0, 0.45),
    hair_light: between(edit rng, 0.04, 0.22),
    parting: between(edit rng, -0.18, 0.18),
    smile: between(edit rng, 0.4, 1.8),
    gaze: between(edit rng, -0.018, 0.018),
    has_glasses: rng.chance(0.3),
    is_mirrored: rng.chance(0.5),
  }
}

fn between(edit rng: random.Rng, low: F32, high: F32) -> F32 { mix(low, high, F32(rng.float())) }

pub fn portrait(width: Size, height: Size, seed: Int) -> Picture uses nothing {
  require width > 0, height > 0

  sitter = Sitter.new(seed)
  unit = min(F32(height), F32(width) * F32(height_share) / F32(width_share)) / 2.0
  greys = parallel.filled_by(width * height, at => {
    x = (F32(at % width) - F32(width - 1) / 2.0) / unit
    y = (F32(at / width) - F32(height - 1) / 2.0) / unit
    light = sitter.light_at(if sitter.is_mirrored { -x } else { x }, y)
    u8((255.0 * light).round().to_int_clamped(0, 255))
  })

  Picture { width, height, greys }
}

// The lamp is on the left.
fn Sitter.light_at(self, x: F32, y: F32) -> F32 {
  var light = 0.5 + 0.22 * x - 0.08 * y + 0.14 * (noise(vec2(4.0 * x + 20.0, 3.0 * y)) - 0.5)
  hair = @hair_at(x, y)
  hair_height = 0.56 + @hair_length / 2.0
  hair_middle = -0.3 + @hair_length / 2.0
  light = mix(light, hair, oval(x, y - hair_middle, @face_width + 0.13, hair_height, 0.03))
  light = paint_body(light, x, y)

  // The face narrows toward the chin, and the fringe falls away on both sides of the parting.
  half_width = @face_width * (1.0 - 0.2 * smoothstep(-0.1, 0.5, y))
  fringe = -0.62 + 0.5 * (x - @parting).abs() + 0.9 * x * x
  face = oval(x, y + 0.13, half_width, 0.56, 0.02) * smoothstep(fringe, fringe + 0.03, y)
  mix(light, @paint_mouth(@paint_eyes(@skin_at(x, y), x, y), x, y), face)
}

fn Sitter.hair_at(self, x: F32, y: F32) -> F32 {
  strands =
    noise(vec2(45.0 * (x - @parting) / (y.abs() * 0.1 + max(y + 1.15, 0.1).sqrt()), 2.0 * y))
  @hair_light * (0.4 + strands) + 0.45 * strands * glow(x + 0.27, y + 0.58, 0.2, 0.2)
}

fn paint_body(behind: F32, x: F32, y: F32) -> F32 {
  coat = 0.13 - 0.16 * x + 0.16 * noise(vec2(14.0 * x - 9.0 * x * y, 2.0 * y))
  collar = 0.93 - 0.6 * x
  neck = 0.66 - 0.9 * x - 0.42 * glow(x - 0.04, y - 0.42, 0.25, 0.12)
  var light = mix(behind, coat, oval(x, y - 1.12, 0.82, 0.56, 0.02))
  light = mix(light, collar, oval(x, y - 0.68, 0.27, 0.24, 0.04) * smoothstep(0.54, 0.56, y))
  mix(light, neck, oval(x, y - 0.45, 0.18, 0.35, 0.04))
}

fn Sitter.skin_at(self, x: F32, y: F32) -> F32 {
  side = x / @face_width
  rounded = 0.86 - 0.17 * side - 0.24 * side * side - 0.16 * smoothstep(0.2, 0.45, y)
  cheeks = 0.1 * glow(x.abs() - 0.2, y + 0.02, 0.1, 0.08)
  bridge = 0.14 * glow(x + 0.01, y + 0.05, 0.025, 0.13)
  nose_shadow = 0.3 * glow(x - 0.055 - 0.12 * y, y + 0.03, 0.028, 0.12)
    + 0.36 * glow(x - 0.01, y - 0.095, 0.07, 0.022)
  nostrils = 0.5 * glow(x.abs() - 0.042, y - 0.075, 0.02, 0.012)
  rounded + cheeks + bridge - nose_shadow - nostrils
}

fn Sitter.paint_eyes(self, skin: F32, x: F32, y: F32) -> F32 {
  // These are measured from the middle of the nearer eye, with `out` running away from the nose.
  (out, down) = (x.abs() - 0.16, y + 0.2)
  look = (if x < 0.0 { -out } else { out }) - @gaze
  eye = oval(out, down, 0.078, 0.036, 0.15)
  var light = skin - 0.3 * glow(out + 0.01, down + 0.015, 0.1, 0.06)
  light = mix(light, 0.02, oval(out, down + 0.011, 0.088, 0.04, 0.15))
  light = mix(light, 0.97, eye)
  light = mix(light, 0.05, eye * oval(look, down + 0.004, 0.036, 0.036, 0.15))
  light = mix(light, 1.0, oval(look + 0.012, down + 0.014, 0.009, 0.009, 0.4))
  light = mix(light, 0.08, oval(out - 0.01, down + 0.11 - 2.4 * out * out, 0.105, 0.018, 0.3))
  if not @has_glasses { return light }

  rims = oval(out, down, 0.135, 0.105, 0.04) - oval(out, down, 0.118, 0.088, 0.04)
  mix(light, 0.02, max(rims, oval(x, down + 0.02, 0.04, 0.01, 0.3)))
}

fn Sitter.paint_mouth(self, skin: F32, x: F32, y: F32) -> F32 {
  down = y - 0.225 + @smile * x * x
  lips = 0.36 + 0.4 * glow(x + 0.02, down - 0.022, 0.05, 0.012)
  var light = skin - 0.2 * glow(x, down - 0.075, 0.08, 0.022)
  light = mix(light, lips, oval(x, down - 0.005, 0.125, 0.042, 0.15))
  mix(light, 0.03, oval(x, down, 0.14, 0.01, 0.4))
}

// Is 1 inside an ellipse around (0, 0) and 0 outside it. The blur is a share of its radius.
fn oval(x: F32, y: F32, half_width: F32, half_height: F32, blur: F32) -> F32 {
  smoothstep(1.0 + blur, 1.0 - blur, vec2(x / half_width, y / half_height).length())
}

// Is 1 at (0, 0), and fades away from there.
fn glow(x: F32, y: F32, half_width: F32, half_height: F32) -> F32 {
  (u, v) = (x / half_width, y / half_height)
  (-u * u - v * v).exp()
}
