// The rim is marked off in notches, where the bow and the clamps go. The notches make up ten
// stretches, and the bow sounds a different note on each.
import math { pi, tau }
import ../geometry { Point, angle_of, polar }

pub const notch_count = 120
pub const notches_per_note = 12

pub type Notch = Int where 0 <= it < notch_count

// Each note lies close to one of the bare plate's own pitches, and is named for its figure.
pub table Note | title: Str | pitch: F64 {
  halo         | "Halo"     | 9.2
  star         | "Star"     | 12.4
  bridge       | "Bridge"   | 20.42
  compass      | "Compass"  | 35.34
  well         | "Well"     | 38.75
  wheel        | "Wheel"    | 53.15
  arches       | "Arches"   | 59.7
  rose         | "Rose"     | 74.0
  ripples      | "Ripples"  | 88.15
  crown        | "Crown"    | 112.25
}

pub fn note_at(notch: Notch) -> Note { Note.all[notch / notches_per_note] }

pub fn Note.middle(self) -> Notch { Int(self) * notches_per_note + notches_per_note / 2 }

// Notches run counterclockwise, and the Halo's stretch faces south, toward the player.
const notch_angle: F64 = tau / F64(notch_count)
const first_angle: F64 = -pi / 2.0 - notch_angle * F64(notches_per_note / 2)

// It takes a fraction, so that the marks between notches can be placed too.
pub fn angle_at(notches: F64) -> F64 { first_angle + notches * notch_angle }

pub fn place_of(notch: Notch) -> Point { polar(1.0, angle_at(F64(notch))) }

pub fn notch_toward(at: Point) -> Notch {
  notches = ((angle_of(at) - first_angle) / notch_angle).round()
  turned(0, notches.to_int_clamped(-notch_count, notch_count))
}

pub fn turned(notch: Notch, steps: Int) -> Notch { (notch + steps).floor_mod(notch_count) }

// How many notches lie between two, by the shorter way round.
pub fn gap(a: Notch, b: Notch) -> Int {
  apart = (a - b).abs()
  min(apart, notch_count - apart)
}

// The bow and the clamps each need this many notches to themselves.
pub const elbow_room = 3

pub fn is_clear(notch: Notch, taken: [Notch]) -> Bool {
  taken.all(other => gap(notch, other) >= elbow_room)
}
