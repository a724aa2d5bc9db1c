// How the plate moves when it's bowed. The bow pushes at one point, and each weight and clamp
// pushes back at its own. The motion is the sum of what those pushes do to the bare plate's modes.
import ../geometry { Point, angle_of, point, polar }
import ./equations
import ./modes
import ./rim { Notch }

// A mass is a share of the plate's own.
pub data Weight { at: Point, mass: F64 }

pub data Load { weights: List<Weight> = [], clamps: List<Notch> = [] }

// A heavier plate sings flatter.
pub fn pitch_of(bow: Notch, load: Load) -> F64 {
  rim.note_at(bow).pitch / (1.0 + load.weights.sum(weight => weight.mass)).sqrt()
}

// The part of the motion that goes round the plate a given number of times, as two profiles.
data Harmonic { cosine: List<F64>, sine: List<F64> }

pub type Vibration { harmonics: List<Harmonic> }

pub fn Vibration.new(bow: Notch, load: Load) -> Vibration {
  pitch = pitch_of(bow, load)
  bowed = reach_of(rim.place_of(bow))
  attachments = attachments_of(load, pitch)

  flat = List.filled(modes.radial_steps + 1, 0.0)
  var vibration = Vibration {
    harmonics: List.filled(modes.most_diameters + 1, Harmonic { cosine: flat, sine: flat }),
  }

  vibration.push(bowed, 1.0, pitch)
  for i, force in reactions(attachments, bowed, pitch) {
    vibration.push(attachments[i].reach, force, pitch)
  }

  vibration
}

// How far a point swings for each unit of the bow's force. The sign tells up from down.
pub fn Vibration.swing_at(self, at: Point) -> F64 {
  radius = at.length()
  heading = at.normalize() else point(1.0, 0.0)
  var swing = 0.0, turn = point(1.0, 0.0)
  for harmonic in @harmonics {
    swing += modes.along(harmonic.cosine, radius) * turn.x
    swing += modes.along(harmonic.sine, radius) * turn.y
    turn = turn.rotate(heading)
  }

  swing
}

// How strongly a point is tied to each mode, in that mode's cosine form and in its sine form.
type Reach = List<Point>

fn reach_of(at: Point) -> Reach {
  modes.all.map(mode => {
    polar(modes.along(mode.profile, at.length()), F64(mode.diameters) * angle_of(at))
  })
}

// A mode answers most to a pitch that's near its own.
fn resonance(mode: modes.Mode, pitch: F64) -> F64 {
  1.0 / (mode.pitch * mode.pitch - pitch * pitch)
}

// How far the bare plate swings at one point, when it's pushed at the other.
fn coupling(a: Reach, b: Reach, pitch: F64) -> F64 {
  var swing = 0.0
  for i, mode in modes.all { swing += a[i].dot(b[i]) * resonance(mode, pitch) }
  swing
}

// A weight or a clamp, which pushes back. `give` is how far it swings for each unit of its force.
data Attachment { reach: Reach, give: F64 }

// A weight pushes back by its inertia, and a clamp doesn't give at all.
fn attachments_of(load: Load, pitch: F64) -> List<Attachment> {
  weights = load.weights.map(weight => {
    Attachment { reach: reach_of(weight.at), give: 1.0 / (weight.mass * pitch * pitch) }
  })

  weights + load.clamps.map(notch => Attachment { reach: reach_of(rim.place_of(notch)), give: 0.0 })
}

// Each attachment's swing comes from the bow and from them all, so their forces are found together.
fn reactions(attachments: [Attachment], bowed: Reach, pitch: F64) -> List<F64> {
  var rows = List<List<F64>>()
  for i, attachment in attachments {
    var row = attachments.map(other => -coupling(attachment.reach, other.reach, pitch))
    row[i] += attachment.give
    row.push(coupling(attachment.reach, bowed, pitch))
    rows.push(row)
  }

  equations.solve(rows)
}

fn Vibration.push(edit self, reach: Reach, force: F64, pitch: F64) {
  for i, mode in modes.all {
    share = reach[i] * (force * resonance(mode, pitch))
    edit harmonic = @harmonics[mode.diameters]
    for step, height in mode.profile {
      harmonic.cosine[step] += share.x * height
      harmonic.sine[step] += share.y * height
    }
  }
}
