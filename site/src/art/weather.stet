// Paints what's in the air: snow, rain, petals, sparks and so on.
import browser
import math { tau }
import random
import ../rules/camera { Camera }
import ../rules/panes { Pane }
import ../rules/space { Vec }
import ../rules/worlds { World }

// The specks repeat in every direction, and the wanderer sees the one box that they're inside.
const box_size = 26.0
const specks = scatter_specks()

fn scatter_specks() -> List<Vec> {
  var rng = random.new(5)
  List.filled_by(1500, _ => Vec(rng.float(), rng.float(), rng.float()).times(box_size))
}

// `length` and `width` are a speck's radii. It spins and sways if it `flutters`.
table Weather | color: Str | count: Int | wind: F64 | rise: F64 | length: F64 | width: F64
    | flutters: Bool {
  snow      | "#ffffff"   | 1500 | 0.5 | -1.1  | 0.04  | 0.035 | true
  rain      | "#d9ecf280" | 1500 | 0.0 | -13.0 | 0.3   | 0.008 | false
  leaves    | "#c2401c"   | 700  | 1.6 | -0.9  | 0.1   | 0.045 | true
  petals    | "#fff0f6"   | 1100 | 1.2 | -0.6  | 0.06  | 0.033 | true
  fireflies | "#e6ff8acc" | 500  | 0.1 | 0.1   | 0.03  | 0.03  | true
  spores    | "#7ffbe0b0" | 600  | 0.1 | 0.35  | 0.03  | 0.03  | true
  sparks    | "#ffb347"   | 1000 | 0.8 | 2.0   | 0.045 | 0.018 | true
  bubbles   | "#dcffff60" | 600  | 0.0 | 1.0   | 0.06  | 0.06  | true
  sand      | "#fff3d0a0" | 800  | 7.0 | 0.0   | 0.015 | 0.03  | false
}

table weather_of(world: World) -> Weather? {
  :snow       => :snow
  :flood      => :rain
  :autumn     => :leaves
  :blossom    => :petals
  :jungle     => :fireflies
  :toadstools => :spores
  :embers     => :sparks
  :reef       => :bubbles
  :dunes      => :sand
  _           => none
}

pub fn paint(pen: CanvasRenderingContext2D, camera: Camera, pane: Pane, seconds: F64) {
  kind = weather_of(pane.world) else return
  drift = Vec(kind.wind, 0.0, kind.rise).times(seconds).minus(camera.eye)
  pen.fill_style = kind.color
  for speck in specks[..kind.count] {
    place = camera.eye.plus(wrapped(speck.plus(drift)))
    if place.z < 0.0 or camera.depth(place) < 2.0 { continue }
    spot = camera.project(place)
    if not pane.bounds.is_near(spot.x, spot.y, 0.3 * spot.scale) { continue }
    spin = if kind.flutters { seconds * 1.7 + speck.x * 9.0 } else { 0.0 }
    x = spot.x + 0.2 * spin.sin() * spot.scale
    pen.begin_path()
    pen.ellipse(x, spot.y, kind.width * spot.scale, kind.length * spot.scale, spin, 0, tau)
    pen.fill()
  }
}

fn wrapped(offset: Vec) -> Vec { Vec(wrap(offset.x), wrap(offset.y), wrap(offset.z)) }

fn wrap(offset: F64) -> F64 { offset - box_size * (offset / box_size + 0.5).floor() }
