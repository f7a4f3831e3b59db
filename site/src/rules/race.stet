// One run of the tumbler, from the rough stone until the lid opens.
import random { Rng }
import ./agate { Agate, eye_count }
import ./claims { Claim, are_finders_of }
import ./grain { Controls, Grain }
import ./knock { Knock }
import ./pebble { Pebble }
import ./racer { Racer }
import ./rival { Rival, Temper }
import ./sight { Sight }
import ./sphere { Vec, distance, unit, vec }
import ./stone { Stone, is_down_to_pupil, is_worn_from }

part awarding, fairness, knocking, no_peeking

pub const race_seconds = 180.0

// Emery keeps to herself, Garnet is a claim jumper, and Flint seldom looks up.
const tempers = [
  (Racer.emery, Temper { greed: 0.05, alertness: 0.8 }),
  (Racer.garnet, Temper { greed: 0.9, alertness: 0.6 }),
  (Racer.flint, Temper { greed: 0.3, alertness: 0.25 }),
]

// These are for the sounds and sparks, and the rules don't depend on them.
pub type Event = knocked(place: Vec) | flung(racer: Racer) | claimed(eye: Int, finder: Racer)

pub data Flag { eye: Int, place: Vec, finder: Racer }

pub type Race {
  pub readonly stone: Stone,

  // There's a grain for each racer, in the order of `Racer.all`.
  pub readonly grains: List<Grain>,

  // Both of these say who found what, and a claim below keeps them in step. `finders` has an item
  // for each of the agate's eyes, so that a step or a frame can look one up without a search.
  // `claims` has the order and the times too, which is what "Next eye" shows and a pebble saves.
  pub readonly finders: List<Racer?>,
  pub readonly claims: List<Claim> = [],
  pub readonly knocks: List<Knock> = [],
  pub readonly seconds: F64 = 0.0,

  // These happened in the latest step.
  pub readonly events: List<Event> = [],
  knocks_sent: Int = 0,
  rivals: List<(Racer, Rival)>,
  rng: Rng,
}
  claim every pub method { follows_from(self, old self) }
  claim are_finders_of(@finders, @claims)

pub fn Race.new(seed: Int, detail: Int) -> Race {
  var rng = random.stream(seed, 1), stone = Stone(Agate(seed, detail))
  chip(edit stone, edit rng)
  rivals = tempers.map(((racer, temper)) => {
    (racer, Rival(temper, starting_grain(racer), random.stream(seed, 1 + Int(racer))))
  })

  grains = Racer.all.map(starting_grain)
  Race { stone, grains, finders: List.filled(eye_count, none), rivals, rng }
}

// The race that left this pebble. It's over, so nothing in it can change.
pub fn Race.finished(seed: Int, detail: Int, kept: Pebble) -> Race {
  claim result.is_over() and is_pebble_of(kept, result)
  claim identical(result.stone.agate, Agate(seed, detail))

  Race {
    stone: Stone.worn_to(Agate(seed, detail), kept.heights),
    grains: Racer.all.map(starting_grain),
    finders: claims.finders_in(kept.claims),
    claims: kept.claims,
    seconds: race_seconds,
    rivals: [],
    rng: random.stream(seed, 1),
  }
}

pub fn Race.pebble(self) -> Pebble {
  claim is_pebble_of(result, self)

  Pebble { heights: @stone.heights, claims: @claims }
}

// No spot of rock is higher or lower, and every eye has the same finder.
pub spec fn is_pebble_of(kept: Pebble, race: Race) -> Bool {
  identical(kept.heights, race.stone.heights)
    and kept.claims == race.claims
    and are_finders_of(race.finders, kept.claims)
}

// The stone is chipped as it's dropped in the barrel. Three of the chips are around the start, so
// that the first view always has some bands in it.
fn chip(edit stone: Stone, edit rng: Rng) {
  for count in 0..7 {
    anywhere = sphere.random_place(edit rng)
    near_start = unit(vec((2.1 * F64(count)).cos(), (2.1 * F64(count)).sin(), 1.4))
    knock.strike(edit stone, knock.peak_near(stone, if count < 3 { near_start } else { anywhere }))
  }
}

// The grains start side by side, and fan out.
fn starting_grain(racer: Racer) -> Grain {
  lane = [0.0, -1.0, 1.0, 2.0][Int(racer)]
  Grain(unit(vec(0.16 * lane, 0.0, 1.0)), vec(lane, 1.0, 0.0))
}

pub fn Race.is_over(self) -> Bool { @seconds >= race_seconds }

// This is what the race's clock reads.
pub fn Race.seconds_left(self) -> Int { (race_seconds - @seconds).ceil().to_int_clamped(low: 0) }

pub fn Race.progress(self) -> F64 { min(@seconds / race_seconds, 1.0) }

pub fn Race.grain(self, racer: Racer) -> Grain { @grains[Int(racer)] }

pub fn Race.flags(self) -> List<Flag> {
  // Rivals see the flags, so one on an unclaimed eye would give that away.
  claim result.size == @finders.count(finder => finder is not none)
  claim every i in 1..result.size { result[i - 1].eye < result[i].eye }
  claim every flag in result {
    0 <= flag.eye < @finders.size
      and @finders[flag.eye] == flag.finder
      and identical(flag.place, @stone.agate.eye_place(flag.eye))
  }

  var flags = List<Flag>()
  for eye, found_by in @finders {
    if found_by is some(finder) {
      flags.push(Flag { eye, place: @stone.agate.eye_place(eye), finder })
    }
  }

  flags
}

// Rock only ever wears away, the bands inside it never move, and claims are fair. Nothing changes
// once the race is over, so the pebble is the very one that was flown over.
pub spec fn follows_from(later: Race, earlier: Race) -> Bool {
  is_worn_from(later.stone, earlier.stone)
    and are_claims_fair(later, earlier)
    and (if earlier.is_over() { identical(later, earlier) })
}

// A step should be short, such as one frame.
pub fn Race.step(edit self, controls: Controls, seconds: F64) {
  claim are_new_finders_nearest(self, old self)
  claim if not old @is_over() { identical(@seconds, old @seconds + seconds) }

  if @is_over() { return }
  @begin_step(controls, seconds)
  @fly_rivals(seconds)
  @send_knocks()
  @land_knocks()
  @grind(seconds)
  @settle_claims()
}

fn Race.begin_step(edit self, controls: Controls, seconds: F64) {
  @events.clear()
  @seconds += seconds
  @grains[Int(Racer.you)].fly(controls, seconds)
}

fn Race.fly_rivals(edit self, seconds: F64) {
  claim identical(@stone, old @stone) and identical(@finders, old @finders)

  for at in 0..@rivals.size {
    racer = @rivals[at].0
    if @has_ticked(rival.looks_a_second, seconds) {
      (own_grain, seen) = (@grain(racer), @sight_of(racer))
      @rivals[at].1.think(own_grain, seen)
    }

    controls = @rivals[at].1.controls(@grain(racer))
    @grains[Int(racer)].fly(controls, seconds)
  }
}

// A flag stands tall, so it shows from twice as far as anything else.
fn Race.sight_of(self, racer: Racer) -> Sight {
  here = @grain(racer).place
  divers = Racer.all.filter(other => other != racer and @grain(other).is_diving())
  falling = @knocks.filter(each_knock => not each_knock.has_landed)
  Sight {
    patches: sight.exposed_patches(@stone, here),
    shadows: within(sight.range, here, falling.map(each_knock => each_knock.place)),
    divers: within(sight.range, here, divers.map(other => @grain(other).place)),
    flags: within(2.0 * sight.range, here, @flags().map(flag => flag.place)),
  }
}

fn within(reach: F64, center: Vec, places: [Vec]) -> List<Vec> {
  places.filter(place => distance(place, center) <= reach)
}

// Whether a clock that ticks at this rate has ticked in the last `seconds`.
fn Race.has_ticked(self, times_a_second: F64, seconds: F64) -> Bool {
  (@seconds * times_a_second).floor() > ((@seconds - seconds) * times_a_second).floor()
}

// The slurry does little at first, so the crags last long enough to be flown through.
fn Race.grind(edit self, seconds: F64) {
  claim is_worn_from(@stone, old @stone) and identical(self, Race { ..old self, stone: @stone })

  for grain in @grains {
    if grain.is_diving() { @stone.scour(grain.place, 6.0 * seconds) }
  }

  // Polishing visits every spot, so it's only done ten times a second.
  if @has_ticked(10.0, seconds) {
    @stone.polish(0.006 * @progress().powi(3), 0.6 * @progress().powi(4))
  }
}
