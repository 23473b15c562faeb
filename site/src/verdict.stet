// Puts how a pie turned out into words.
import ./bake { Bake }
import ./lattice { Strip }
import ./wording { names_of }

pub fn headline(bake: Bake) -> Str {
  if bake.dropped.size == 2 * bake.lattice.width { return "Well, it's a tart now" }
  if not bake.holds() { return "It came apart" }
  if bake.marking is none { return "All your own work" }
  match bake.stars() {
    3 => "Blue ribbon!"
    2 => "Fit for the window"
    1 => "Charmingly rustic"
    else => "It'll taste the same"
  }
}

pub fn about_lifting(bake: Bake) -> Text {
  if bake.holds() {
    return "The lattice held together: no strip or group of strips could lift free."
  }

  if bake.dropped.size == 2 * bake.lattice.width {
    return "No strips were locked together, so they all dropped away."
  }

  names = names_of(bake.dropped)
  if bake.dropped.size == 1 {
    "Strip {names} wasn't woven into the rest, so it dropped away."
  } else {
    "Strips {names} weren't woven into the rest, so they dropped away."
  }
}

// Says where the pattern was found, above any slip, if that wasn't where it started.
pub fn about_shift(bake: Bake) -> Text? {
  shift = (try bake.marking).reading.shift
  if shift == 0 { return none }
  distance = shift.abs().with_noun("strip", "strips")
  side = if shift < 0 { "left" } else { "right" }
  "Your pattern sits {distance} to the {side} of its start, and it's judged from there."
}

// Names the first strip that slipped, if one did.
pub fn about_slip(bake: Bake) -> Text? {
  slip = try bake.marking?.reading.slip
  "Your pattern slipped sideways at strip {Strip.row(slip.row).label()}, which costs two marks."
}
