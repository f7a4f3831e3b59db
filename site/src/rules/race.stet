// One run of the tumbler, from the rough stone until the lid opens.
import random { Rng }
import ./agate { Agate, eye_count }
import ./claims { Claim, are_finders_of }
import ./grain { Controls, Grain }
import ./knock { Knock }
import ./pebble { Pebble }
import ./racer { Racer }
import ./rival { Rival, Temper }
import ./sight { Sight }
import ./sphere { Vec, distance, unit, vec }
import ./stone { Stone, is_down_to_pupil, is_worn_from }

part no_peeking

pub const race_seconds = 180.0

// A grain has to dive this near to an open pupil to claim its eye.
const claiming_reach = 0.07

const seconds_between_knocks = 1.5

// Emery keeps to herself, Garnet is a claim jumper, and Flint seldom looks up.
const tempers = [
  (Racer.emery, Temper { greed: 0.05, alertness: 0.8 }),
  (Racer.garnet, Temper { greed: 0.9, alertness: 0.6 }),
  (Racer.flint, Temper { greed: 0.3, alertness: 0.25 }),
]

// These are for the sounds and sparks, and the rules don't depend on them.
pub type Event = knocked(place: Vec) | flung(racer: Racer) | claimed(eye: Int, finder: Racer)

pub data Flag { eye: Int, place: Vec, finder: Racer }

pub type Race {
  pub readonly stone: Stone,

  // There's a grain for each racer, in the order of `Racer.all`.
  pub readonly grains: List<Grain>,

  // There's an item for each of the agate's eyes.
  pub readonly finders: List<Racer?>,

  // These are in the order that they were made.
  pub readonly claims: List<Claim> = [],
  pub readonly knocks: List<Knock> = [],
  pub readonly seconds: F64 = 0.0,

  // These happened in the latest step.
  pub readonly events: List<Event> = [],
  knocks_sent: Int = 0,
  rivals: List<(Racer, Rival)>,
  rng: Rng,
}
  claim every pub method { follows_from(self, old self) }
  claim are_finders_of(@finders, @claims)

pub fn Race.new(seed: Int, detail: Int) -> Race {
  var rng = random.stream(seed, 1), stone = Stone(Agate(seed, detail))
  chip(edit stone, edit rng)
  rivals = tempers.map(((racer, temper)) => {
    (racer, Rival(temper, starting_grain(racer), random.stream(seed, 1 + Int(racer))))
  })

  grains = Racer.all.map(starting_grain)
  Race { stone, grains, finders: List.filled(eye_count, none), rivals, rng }
}

// The race that left this pebble. It's over, so nothing in it can change.
pub fn Race.finished(seed: Int, detail: Int, kept: Pebble) -> Race {
  claim result.is_over() and is_pebble_of(kept, result)
  claim identical(result.stone.agate, Agate(seed, detail))

  Race {
    stone: Stone.worn_to(Agate(seed, detail), kept.heights),
    grains: Racer.all.map(starting_grain),
    finders: claims.finders_in(kept.claims),
    claims: kept.claims,
    seconds: race_seconds,
    rivals: [],
    rng: random.stream(seed, 1),
  }
}

pub fn Race.pebble(self) -> Pebble {
  claim is_pebble_of(result, self)

  Pebble { heights: @stone.heights, claims: @claims }
}

// No spot of rock is higher or lower, and every eye has the same finder.
pub spec fn is_pebble_of(kept: Pebble, race: Race) -> Bool {
  identical(kept.heights, race.stone.heights)
    and kept.claims == race.claims
    and are_finders_of(race.finders, kept.claims)
}

// The stone is chipped as it's dropped in the barrel. Three of the chips are around the start, so
// that the first view always has some bands in it.
fn chip(edit stone: Stone, edit rng: Rng) {
  for count in 0..7 {
    anywhere = sphere.random_place(edit rng)
    near_start = unit(vec((2.1 * F64(count)).cos(), (2.1 * F64(count)).sin(), 1.4))
    knock.strike(edit stone, knock.peak_near(stone, if count < 3 { near_start } else { anywhere }))
  }
}

// The grains start side by side, and fan out.
fn starting_grain(racer: Racer) -> Grain {
  lane = [0.0, -1.0, 1.0, 2.0][Int(racer)]
  Grain(unit(vec(0.16 * lane, 0.0, 1.0)), vec(lane, 1.0, 0.0))
}

pub fn Race.is_over(self) -> Bool { @seconds >= race_seconds }

// This is what the race's clock reads.
pub fn Race.seconds_left(self) -> Int { (race_seconds - @seconds).ceil().to_int_clamped(low: 0) }

pub fn Race.progress(self) -> F64 { min(@seconds / race_seconds, 1.0) }

pub fn Race.grain(self, racer: Racer) -> Grain { @grains[Int(racer)] }

pub fn Race.flags(self) -> List<Flag> {
  // Rivals see the flags, so one on an unclaimed eye would give that away.
  claim result.size == @finders.count(finder => finder is not none)
  claim every i in 1..result.size { result[i - 1].eye < result[i].eye }
  claim every flag in result {
    0 <= flag.eye < @finders.size
      and @finders[flag.eye] == flag.finder
      and identical(flag.place, @stone.agate.eye_place(flag.eye))
  }

  var flags = List<Flag>()
  for eye, found_by in @finders {
    if found_by is some(finder) {
      flags.push(Flag { eye, place: @stone.agate.eye_place(eye), finder })
    }
  }

  flags
}

// An eye keeps its first finder, and is never claimed while its pupil is buried.
pub spec fn are_claims_fair(later: Race, earlier: Race) -> Bool {
  later.finders.size == earlier.finders.size and every eye in 0..later.finders.size {
    later.finders[eye] == earlier.finders[eye]
      or (earlier.finders[eye] is none and is_down_to_pupil(later.stone, eye))
  }
}

// An eye that's just been claimed went to the nearest of the grains that are diving on it.
pub spec fn are_new_finders_nearest(later: Race, earlier: Race) -> Bool {
  every eye, found_by in later.finders {
    if found_by is some(finder) and earlier.finders.get(eye) is some(none) {
      pupil_of(later, eye) is some(pupil) and is_nearest_diver(finder, later.grains, pupil)
    }
  }
}

pub spec fn pupil_of(race: Race, eye: Int) -> Vec? {
  race.stone.agate.globe.places.get(try race.stone.agate.eyes.get(eye))
}

pub spec fn is_nearest_diver(racer: Racer, grains: [Grain], pupil: Vec) -> Bool {
  dive_gap(racer, grains, pupil) is some(gap) and every other: Racer {
    if dive_gap(other, grains, pupil) is some(other_gap) { gap <= other_gap }
  }
}

// How far a racer is from a pupil, or none if it isn't diving within reach of it.
pub spec fn dive_gap(racer: Racer, grains: [Grain], pupil: Vec) -> F64? {
  grain = try grains.get(Int(racer))
  gap = distance(grain.place, pupil)
  if grain.motion is :diving and gap <= claiming_reach { gap } else { none }
}

// Rock only ever wears away, the bands inside it never move, and claims are fair. Nothing changes
// once the race is over, so the pebble is the very one that was flown over.
pub spec fn follows_from(later: Race, earlier: Race) -> Bool {
  is_worn_from(later.stone, earlier.stone)
    and are_claims_fair(later, earlier)
    and (if earlier.is_over() { identical(later, earlier) })
}

// A step should be short, such as one frame.
pub fn Race.step(edit self, controls: Controls, seconds: F64) {
  claim are_new_finders_nearest(self, old self)
  claim if not old @is_over() { identical(@seconds, old @seconds + seconds) }

  if @is_over() { return }
  @begin_step(controls, seconds)
  @fly_rivals(seconds)
  @send_knocks()
  @land_knocks()
  @grind(seconds)
  @settle_claims()
}

fn Race.begin_step(edit self, controls: Controls, seconds: F64) {
  @events.clear()
  @seconds += seconds
  @grains[Int(Racer.you)].fly(controls, seconds)
}

fn Race.fly_rivals(edit self, seconds: F64) {
  claim identical(@stone, old @stone) and identical(@finders, old @finders)

  for at in 0..@rivals.size {
    racer = @rivals[at].0
    if @has_ticked(rival.looks_a_second, seconds) {
      (own_grain, seen) = (@grain(racer), @sight_of(racer))
      @rivals[at].1.think(own_grain, seen)
    }

    controls = @rivals[at].1.controls(@grain(racer))
    @grains[Int(racer)].fly(controls, seconds)
  }
}

// A flag stands tall, so it shows from twice as far as anything else.
fn Race.sight_of(self, racer: Racer) -> Sight {
  here = @grain(racer).place
  divers = Racer.all.filter(other => other != racer and @grain(other).is_diving())
  falling = @knocks.filter(each_knock => not each_knock.has_landed)
  Sight {
    patches: sight.exposed_patches(@stone, here),
    shadows: within(sight.range, here, falling.map(each_knock => each_knock.place)),
    divers: within(sight.range, here, divers.map(other => @grain(other).place)),
    flags: within(2.0 * sight.range, here, @flags().map(flag => flag.place)),
  }
}

fn within(reach: F64, center: Vec, places: [Vec]) -> List<Vec> {
  places.filter(place => distance(place, center) <= reach)
}

// Whether a clock that ticks at this rate has ticked in the last `seconds`.
fn Race.has_ticked(self, times_a_second: F64, seconds: F64) -> Bool {
  (@seconds * times_a_second).floor() > ((@seconds - seconds) * times_a_second).floor()
}

// Most knocks fall anywhere, but some fall in a grain's path, and the player gets more of those.
fn Race.send_knocks(edit self) {
  lands_at = @seconds + knock.warning_seconds
  if @seconds < F64(@knocks_sent) * seconds_between_knocks or lands_at > race_seconds - 15.0 {
    return
  }

  aim = match @knocks_sent % 8 {
    2 => ahead_of(@grains[1 + @rng.below(@grains.size - 1)])
    6 => ahead_of(@grain(:you))
    else => sphere.random_place(edit @rng)
  }

  @knocks.push(Knock { number: @knocks_sent, place: knock.peak_near(@stone, aim), lands_at })
  @knocks_sent += 1
}

fn ahead_of(grain: Grain) -> Vec { unit(grain.place + grain.velocity * 2.6) }

// A knock is kept for a while after it lands, as its stone flies off.
fn Race.land_knocks(edit self) {
  claim is_worn_from(@stone, old @stone) and identical(@finders, old @finders)

  now = @seconds
  @knocks.retain(each_knock => now < each_knock.lands_at + knock.warning_seconds)
  at = @knocks.find_where(due => not due.has_landed and now >= due.lands_at) else return
  @knocks[at].has_landed = true
  landing = @knocks[at]
  knock.strike(edit @stone, landing.place)
  @events.push(:knocked(landing.place))
  fling_grains(landing, edit @grains, edit @events)
}

fn fling_grains(landing: Knock, edit grains: List<Grain>, edit events: List<Event>) {
  for racer in Racer.all {
    if not landing.covers(grains[Int(racer)].place) { continue }
    grains[Int(racer)].fling_away_from(landing.place)
    events.push(:flung(racer))
  }
}

// The slurry does little at first, so the crags last long enough to be flown through.
fn Race.grind(edit self, seconds: F64) {
  claim is_worn_from(@stone, old @stone) and identical(self, Race { ..old self, stone: @stone })

  for grain in @grains {
    if grain.is_diving() { @stone.scour(grain.place, 6.0 * seconds) }
  }

  // Polishing visits every spot, so it's only done ten times a second.
  if @has_ticked(10.0, seconds) {
    @stone.polish(0.006 * @progress().powi(3), 0.6 * @progress().powi(4))
  }
}

fn Race.settle_claims(edit self) {
  claim is_worn_from(@stone, old @stone) and are_claims_fair(self, old self)
  claim are_new_finders_nearest(self, old self)
  claim identical(self, Race {
    ..old self,
    stone: @stone,
    finders: @finders,
    claims: @claims,
    events: @events,
  })

  // The last thin cap flakes off, and shows the whole eye.
  for pupil in @award_eyes() { @stone.shear(pupil, 0.2, 0.0) }
}

// Returns the places of the eyes that it awards. It leaves the stone alone, so an eye can't pass
// for open because of the cap that its own claim flakes off.
fn Race.award_eyes(edit self) -> List<Vec> {
  claim identical(self, Race { ..old self, finders: @finders, claims: @claims, events: @events })
  claim are_claims_fair(self, old self) and are_new_finders_nearest(self, old self)
  claim every eye in 0..@finders.size { not is_owed(self, eye) }

  var pupils = List<Vec>()
  for eye in 0..@finders.size {
    invariant are_finders_of(@finders, @claims)

    if @finders[eye] is not none or not @stone.is_eye_open(eye) { continue }
    place = @stone.agate.eye_place(eye)
    finder = nearest_diver(@grains, place) else continue
    made = Claim { eye, finder, seconds_left: @seconds_left() }
    claims.record(made, edit @claims, edit @finders)
    @events.push(:claimed(eye, finder))
    pupils.push(place)
  }

  pupils
}

// A grain is diving on this open eye, and nobody has been given it.
spec fn is_owed(race: Race, eye: Int) -> Bool {
  race.finders.get(eye) is some(none)
    and is_down_to_pupil(race.stone, eye)
    and pupil_of(race, eye) is some(pupil)
    and any racer: Racer { dive_gap(racer, race.grains, pupil) is not none }
}

// It doesn't matter who did the digging.
fn nearest_diver(grains: [Grain], pupil: Vec) -> Racer? {
  claim if result is some(finder) { can_claim(grains[Int(finder)], pupil) }
  claim if result is some(finder) { is_nearest_diver(finder, grains, pupil) }
  claim if result is none {
    every racer: Racer { dive_gap(racer, grains, pupil) is none }
  }

  Racer.all
    .filter(racer => can_claim(grains[Int(racer)], pupil))
    .min_by(racer => distance(grains[Int(racer)].place, pupil))
}

fn can_claim(grain: Grain, pupil: Vec) -> Bool {
  grain.is_diving() and distance(grain.place, pupil) <= claiming_reach
}
