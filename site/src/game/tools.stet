// Where the bow and the clamps are on the rim.
import ../plate/rim { Notch, Note }

pub const clamp_count = 2

pub type Tools { pub readonly bow: Notch, pub readonly clamps: List<Notch> }
  claim @clamps.size <= clamp_count
  // A bow on a clamp would move nothing, so it's never left on one.
  claim rim.is_clear(@bow, @clamps) and not @clamps.has(@bow)
  // Nor is one clamp ever on the other.
  claim @clamps.all_distinct(notch => notch)
  // So whichever clamps were once on the rim can be put back.
  claim can_be_set(@clamps)

pub fn can_be_set(clamps: [Notch]) -> Bool {
  match clamps {
    [] | [_] => true
    [first, second] => rim.gap(first, second) >= rim.elbow_room
    else => false
  }
}

pub fn Tools.new() -> Tools { Tools { bow: Note.halo.middle(), clamps: [] } }

const nearby = [0, 1, -1, 2, -2, 3, -3, 4, -4, 5, -5]

pub fn clear_notch_near(wanted: Notch, taken: [Notch]) -> Notch? {
  claim if result is some(notch) { rim.is_clear(notch, taken) }
  claim if rim.is_clear(wanted, taken) { result == wanted }

  nearby.map(steps => rim.turned(wanted, steps)).first_where(notch => rim.is_clear(notch, taken))
}

// The bow stops beside a clamp that's in its way.
pub fn Tools.move_bow(edit self, notch: Notch) {
  claim @clamps == old @clamps
  claim if rim.is_clear(notch, @clamps) { @bow == notch }

  @bow = clear_notch_near(notch, @clamps) else @bow
}

// This goes on past any clamp that's in the way.
pub fn Tools.step_bow(edit self, steps: Int) {
  var notch = rim.turned(@bow, steps)
  while not rim.is_clear(notch, @clamps) {
    notch = rim.turned(notch, if steps < 0 { -1 } else { 1 })
  }

  @bow = notch
}

// The clamp goes beside another that's in its way, and pushes the bow aside.
pub fn Tools.set_clamp(edit self, notch: Notch) {
  if @clamps.size == clamp_count { return }
  place = clear_notch_near(notch, @clamps) else return
  clamps = @clamps + [place]
  bow = clear_notch_near(@bow, clamps) else return
  self = Tools { bow, clamps }
}

// These take the place of any that were set.
pub fn Tools.place_clamps(edit self, notches: [Notch]) {
  require can_be_set(notches)
  claim @clamps == notches
  claim if rim.is_clear(old @bow, notches) { @bow == old @bow }

  bow = clear_notch_near(@bow, notches) else panic("two clamps leave room")
  self = Tools { bow, clamps: notches }
}

pub fn Tools.remove_clamp(edit self, notch: Notch) { @clamps.retain(clamp => clamp != notch) }

pub fn Tools.remove_clamps(edit self) { @clamps.clear() }
