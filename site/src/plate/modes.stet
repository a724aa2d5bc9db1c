// The natural modes of a thin round plate with a free edge, by Kirchhoff's theory. They're worked
// out when the page is built. The plate's radius, mass and stiffness are all taken as 1.
import ../geometry { mix }

const poisson_ratio = 0.33

// Modes up to this wavenumber reach over twice the pitch of the bow's highest note.
const highest_wavenumber = 17.0
const search_step = 0.1

pub const most_diameters = 15
pub const radial_steps = 48

// A mode moves the plate by profile(r) * cos(diameters * angle), turned any way round. The profile
// is sampled from the middle to the rim, and scaled so that the motion's mean square is 1.
pub data Mode { diameters: Int, pitch: F64, profile: List<F64> }

pub const all: List<Mode> = find_modes()

// Reads a profile between its samples. Past the rim, it carries on in a straight line.
pub fn along(profile: [F64], radius: F64) -> F64 {
  position = radius * F64(radial_steps)
  inner = position.to_int_clamped(0, radial_steps - 1)
  mix(profile[inner], profile[inner + 1], position - F64(inner))
}

fn find_modes() -> List<Mode> {
  // The plate's stand is soft, so the whole plate can also bob and rock.
  var modes: List<Mode> = [sampled(0, 0.0, _ => 1.0), sampled(1, 0.0, radius => radius)]
  for diameters in 0..=most_diameters {
    for wavenumber in wavenumbers(diameters) { modes.push(bending_mode(diameters, wavenumber)) }
  }

  modes
}

// Every mode is a blend of two waves, which are the Bessel functions J and I.
table Wave | sign: F64 {
  rippling | -1.0
  swelling | 1.0
}

fn bessel(wave: Wave, order: Int, x: F64) -> F64 {
  var term = 1.0
  for factor in 1..=order { term *= x / 2.0 / F64(factor) }

  var sum = term
  for index in 1..=40 {
    term *= wave.sign * x * x / F64(4 * index * (index + order))
    sum += term
  }

  sum
}

// The bending moment and the shear force that a wave leaves at the rim. A free rim has neither.
data Stress { moment: F64, shear: F64 }

fn rim_stress(wave: Wave, diameters: Int, wavenumber: F64) -> Stress {
  n = F64(diameters)
  height = bessel(wave, diameters, wavenumber)
  slope = n * height + wave.sign * wavenumber * bessel(wave, diameters + 1, wavenumber)
  curvature = wave.sign * wavenumber * wavenumber
  Stress {
    moment: curvature * height - (1.0 - poisson_ratio) * (slope - n * n * height),
    shear: curvature * slope - (1.0 - poisson_ratio) * n * n * (slope - height),
  }
}

// This is zero where one blend of the two waves cancels both stresses at once.
fn mismatch(diameters: Int, wavenumber: F64) -> F64 {
  ripple = rim_stress(:rippling, diameters, wavenumber)
  swell = rim_stress(:swelling, diameters, wavenumber)
  ripple.moment * swell.shear - ripple.shear * swell.moment
}

fn wavenumbers(diameters: Int) -> List<F64> {
  var found = List<F64>(), low = max(1.0, F64(diameters))
  while low < highest_wavenumber {
    high = low + search_step
    if mismatch(diameters, low) * mismatch(diameters, high) < 0.0 {
      found.push(root_between(low, high, wavenumber => mismatch(diameters, wavenumber)))
    }

    low = high
  }

  found
}

fn root_between(from: F64, to: F64, f: fn(F64) -> F64) -> F64 {
  var low = from, high = to
  for _ in 0..30 {
    middle = (low + high) / 2.0
    if f(low) * f(middle) <= 0.0 { high = middle } else { low = middle }
  }

  low
}

fn bending_mode(diameters: Int, wavenumber: F64) -> Mode {
  blend = rim_stress(:rippling, diameters, wavenumber).moment
    / rim_stress(:swelling, diameters, wavenumber).moment
  sampled(diameters, wavenumber * wavenumber, radius => {
    x = wavenumber * radius
    bessel(:rippling, diameters, x) - blend * bessel(:swelling, diameters, x)
  })
}

fn sampled(diameters: Int, pitch: F64, shape: fn(F64) -> F64) -> Mode {
  rings = 200
  var mean_square = 0.0
  for ring in 0..rings {
    radius = (F64(ring) + 0.5) / F64(rings)
    mean_square += shape(radius).powi(2) * 2.0 * radius / F64(rings)
  }

  // Round the plate, a cosine's square averages a half.
  size = (if diameters == 0 { mean_square } else { mean_square / 2.0 }).sqrt()

  // The samples are written into the page's script, so they're rounded to keep it short.
  profile = List.filled_by(radial_steps + 1, step => {
    (shape(F64(step) / F64(radial_steps)) / size).round_to(5)
  })

  Mode { diameters, pitch, profile }
}
