// How a rival decides where to go. It has its own grain, its memory and a Sight, and nothing else.
import random { Rng }
import ./bands
import ./grain { Controls, Grain }
import ./knock
import ./sight { Patch, Sight }
import ./sphere { Vec, bearing, distance, middle, unit }

// `greed` is the chance, at each look, of joining a dig that someone else is at.
// `alertness` is the chance, at each look, of noticing a shadow overhead.
pub data Temper { greed: F64, alertness: F64 }

pub type Plan = prospect(toward: Vec) | dig(site: Vec, looks_left: Int) | flee(shadow: Vec)

pub type Rival {
  temper: Temper,
  pub readonly plan: Plan,

  // It has dug at these places and found no rings.
  dry_holes: List<Vec> = [],
  rng: Rng,
}

pub const looks_a_second = 1.5

// A dig is given up after this many looks that show no rings.
const patience = 9

// Patches this close together are read as one pattern.
const pattern_size = 0.2

// A guess at where an eye lies, and the innermost band that suggested it.
type Lead { site: Vec, band: Int }

pub fn Rival.new(temper: Temper, grain: Grain, rng: Rng) -> Rival {
  Rival { temper, plan: :prospect(grain.heading), rng }
}

pub fn Rival.think(edit self, grain: Grain, seen: Sight) {
  overhead = seen.shadows.first_where(shadow => distance(shadow, grain.place) < knock.reach + 0.1)
  if overhead is some(shadow) and (@plan is :flee(_) or @rng.chance(@temper.alertness)) {
    @plan = :flee(shadow)
    return
  }

  if @plan is :dig(site, 0) { @dry_holes.push(site) }
  if @best_lead(seen) is some(lead) and @will_follow(lead, seen) {
    @plan = @plan_to_dig(lead)
  } else if not (@plan is :prospect(toward) and distance(toward, grain.place) > 0.3) {
    @plan = :prospect(sphere.random_place(edit @rng))
  }
}

pub fn Rival.controls(self, grain: Grain) -> Controls {
  is_ready = grain.is_diving() or grain.bite > 0.95
  match @plan {
    :flee(shadow) => Controls { steer: bearing(grain.place, shadow) * -1.0 }
    :prospect(toward) => Controls {
      steer: bearing(grain.place, toward),
      dive: is_ready and grain.bite > 0.3,
    }
    :dig(site, _) => {
      gap = distance(grain.place, site)
      Controls { steer: bearing(grain.place, site) * (gap / 0.1), dive: is_ready and gap < 0.12 }
    }
  }
}

// Looks for rings, or else for a band that's much further in than most of those on show.
fn Rival.best_lead(self, seen: Sight) -> Lead? {
  clues = seen.patches.filter(patch => @is_clue(patch, seen.flags))
  innermost = try clues.max_by(patch => patch.band)
  typical = seen.patches.sum(patch => Int(patch.band)) / seen.patches.size
  if innermost.band < min(typical + 10, bands.first_ring) { return none }

  pattern = clues.filter(patch => distance(patch.place, innermost.place) < pattern_size)
  Lead { site: inside_of_curve(pattern, innermost.band), band: innermost.band }
}

fn Rival.is_clue(self, patch: Patch, flags: [Vec]) -> Bool {
  if flags.any(flag => distance(flag, patch.place) < 0.36) { return false }
  patch.band >= bands.first_ring
    or not @dry_holes.any(hole => distance(hole, patch.place) < pattern_size)
}

// Bands curve around an eye, so it lies on past the innermost one, as seen from those outside it.
fn inside_of_curve(pattern: [Patch], innermost: Int) -> Vec {
  inner = middle(pattern.filter(patch => patch.band == innermost).map(patch => patch.place))
  outer = middle(pattern.filter(patch => patch.band >= innermost - 5).map(patch => patch.place))
  unit(inner + (inner - outer) * (F64(bands.pupil - innermost) / 3.0))
}

fn Rival.will_follow(edit self, lead: Lead, seen: Sight) -> Bool {
  is_occupied = seen.divers.any(diver => distance(diver, lead.site) < pattern_size)
  @plan is :dig(_, _) or not is_occupied or @rng.chance(@temper.greed)
}

// A rival's aim is a little off, so a careful player can win a dig that they share.
fn Rival.plan_to_dig(edit self, lead: Lead) -> Plan {
  site = sphere.random_place_around(edit @rng, lead.site, 0.045)
  match @plan {
    :dig(_, left) if lead.band < bands.first_ring and left > 0 => :dig(site, left - 1)
    else => :dig(site, patience)
  }
}
