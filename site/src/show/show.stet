// The race as it's presented: its beginning and end, the camera, and how high each grain is drawn.
// Nothing here can change the race, except by stepping it with the player's controls.
import vectors { vec2 }
import ../render/camera { Camera, Point }
import ../rules/grain { Controls, Grain }
import ../rules/race { Event, Race, follows_from }
import ../rules/racer { Racer }
import ../rules/sphere { Vec }
import ./dust { Dust }
import ./tour { Stop, Tour }

const longest_step = 1.0 / 30.0

// The camera takes this long to swoop down to the grain, or back out.
const swoop_seconds = 2.0

const lid_seconds = 2.0

// Once every eye is claimed, the rest of the race is run this many times faster.
const hurry = 14

pub type Phase = waiting | racing | hurrying | opening | finished

// Keys and thumbs give a direction on the screen, and a mouse gives a point to fly toward.
pub type Aim = nowhere | along(Point) | toward(Point)

// `drag` is how many pixels the pointer has been dragged since the last frame, and `next_eyes` is
// how often "Next eye" has been pressed.
pub data Input {
  aim: Aim = :nowhere,
  dive: Bool = false,
  drag: Point = vec2(0.0, 0.0),
  next_eyes: Int = 0,
}

pub type Show {
  pub readonly race: Race,
  pub readonly camera: Camera = Camera {},

  // Unlike the race's clock, this one runs before the start and after the end.
  pub readonly seconds: F64 = 0.0,

  // These happened in the latest frame.
  pub readonly events: List<Event> = [],
  pub readonly lid_openness: F64 = 0.0,
  pub readonly dust: Dust = Dust(),
  has_started: Bool = false,

  // This begins as the lid opens.
  tour: Tour? = none,

  // How far each grain is from the stone's center.
  altitudes: List<F64>,
}
  claim every method { follows_from(@race, old @race) }
  // The lid stays shut for as long as the stone can change.
  claim @lid_openness == 0.0 or @race.is_over()

pub fn Show.new(take race: Race) -> Show {
  claim identical(result.race, race)

  Show { altitudes: race.grains.map(grain => race.stone.radius_under(grain.place)), race }
}

// A pebble from the shelf is already resting on its first eye.
pub fn Show.on_workbench(take race: Race) -> Show {
  require race.is_over()
  claim identical(result.race, race) and result.phase() == :finished

  viewpoint = Tour(race.claims, Camera {}).goal(race.stone.agate)
  tour = Tour(race.claims, viewpoint)
  Show { ..Show(race), camera: viewpoint, tour, has_started: true, lid_openness: 1.0 }
}

pub fn Show.start(edit self) { @has_started = true }

pub fn Show.phase(self) -> Phase {
  claim (result is :opening | :finished) == (@has_started and @race.is_over())
  claim (result == :hurrying)
    == (@has_started
      and not @race.is_over()
      and every finder in @race.finders { finder is not none })

  if not @has_started { return :waiting }
  if @race.is_over() {
    return if @lid_openness < 1.0 { :opening } else { :finished }
  }

  if @race.finders.has(none) { :racing } else { :hurrying }
}

pub fn Show.grain_point(self, racer: Racer) -> Vec {
  @race.grain(racer).place * @altitudes[Int(racer)]
}

pub fn Show.eye_shown(self) -> Stop? { (try @tour).shown() }

pub fn Show.advance(edit self, input: Input, seconds: F64, screen: Point) {
  @events.clear()
  if @phase() == :finished { @handle_pebble(input, seconds, screen) }
  steps = (seconds / longest_step).ceil().to_int_clamped(1, 1000)
  for _ in 0..steps { @step(input, seconds / F64(steps), screen) }
}

fn Show.step(edit self, input: Input, seconds: F64, screen: Point) {
  spec clock = old @race.seconds

  // The race is never hurried while there's an eye left to claim, and always is after that.
  claim if (old @race.finders).has(none) {
    identical(@race.seconds, clock) or identical(@race.seconds, clock + seconds)
  }

  claim if old @phase() == :hurrying { is_hurried(@race, old @race, seconds) }

  @seconds += seconds
  @dust.drift(seconds)
  match @phase() {
    :racing => {
      // The clock waits for the camera, so that the rivals get no head start.
      if @camera.closeness > 0.8 { @step_race(@controls(input, screen), seconds) }
      @hover(seconds)
      @follow_player(seconds)
    }
    :hurrying => {
      @hurry_race(seconds)
      @spin_stone(seconds)
    }
    :opening => {
      @lid_openness = min(@lid_openness + seconds / lid_seconds, 1.0)
      @show_eye(seconds)
    }
    :waiting => @spin_stone(seconds)
    :finished => @show_eye(seconds)
  }
}

fn Show.step_race(edit self, controls: Controls, seconds: F64) {
  @race.step(controls, seconds)
  @events.extend(@race.events)
  for event in @race.events { @dust.burst(event, @race.stone) }
  for racer in Racer.all {
    @dust.follow_grain(racer, @grain_point(racer), @race.grain(racer).is_diving(), seconds)
  }
}

// The clock has run out, or gained over ten times `seconds`. Rounding could swallow a tiny step.
spec fn is_hurried(later: Race, earlier: Race, seconds: F64) -> Bool {
  if earlier.seconds >= 0.0 and 0.001 <= seconds <= 1.0 {
    later.is_over() or later.seconds > earlier.seconds + 10.0 * seconds
  }
}

fn Show.hurry_race(edit self, seconds: F64) {
  claim is_hurried(@race, old @race, seconds)

  for done in 0..hurry {
    invariant if old @race.seconds >= 0.0 and 0.001 <= seconds <= 1.0 {
      @race.is_over() or @race.seconds >= old @race.seconds + F64(done) * 0.99 * seconds
    }

    @race.step(Controls {}, seconds)
  }
}

fn Show.controls(self, input: Input, screen: Point) -> Controls {
  way: Point? = match input.aim {
    :nowhere => none
    :along(direction) => direction
    :toward(pointer) => @throttle_toward(pointer, screen)
  }

  Controls { steer: way.map(direction => @camera.on_ground(direction)), dive: input.dive }
}

// The grain slows as the pointer comes near it, and stops when the pointer is on it.
fn Show.throttle_toward(self, pointer: Point, screen: Point) -> Point? {
  lens = @camera.lens(screen)
  offset = pointer - (try lens.project(@grain_point(:you))).at
  offset.normalize_or_zero() * sphere.ease(0.03, 0.2, offset.length() / lens.focal_length)
}

fn Show.hover(edit self, seconds: F64) {
  for at, grain in @race.grains {
    ground = @race.stone.radius_under(grain.place)
    wanted = ground + clearance(grain)
    @altitudes[at] =
      max(@altitudes[at] + (wanted - @altitudes[at]) * approach(9.0, seconds), ground)
  }
}

fn clearance(grain: Grain) -> F64 {
  match grain.motion {
    :diving => 0.006
    :skimming | :blunt => 0.055
    :dazed(seconds_left) => 0.055 + 0.07 * seconds_left
  }
}

fn Show.follow_player(edit self, seconds: F64) {
  player = @race.grain(:you)
  @camera.move_toward(sphere.unit(player.place + player.velocity * 0.55), approach(3.0, seconds))
  ground = @race.stone.radius_under(player.place)
  @camera.ground_radius += (ground - @camera.ground_radius) * approach(1.2, seconds)
  @camera.closeness = min(@camera.closeness + seconds / swoop_seconds, 1.0)
}

fn Show.stand_back(edit self, seconds: F64) {
  @camera.closeness = max(@camera.closeness - seconds / swoop_seconds, 0.0)
}

fn Show.spin_stone(edit self, seconds: F64) {
  @stand_back(seconds)
  @camera.turn_stone(vec2(0.2 * seconds, 0.0))
}

fn Show.show_eye(edit self, seconds: F64) {
  @stand_back(seconds)
  if @tour is none { @tour = Tour(@race.claims, @camera) }
  if edit @tour is some(tour) { tour.steer(edit @camera, @race.stone.agate, seconds) }
}

fn Show.handle_pebble(edit self, input: Input, seconds: F64, screen: Point) {
  edit tour = @tour else return
  for _ in 0..input.next_eyes { tour.go_on(@camera) }

  var turn = input.drag / camera.whole_stone_on(screen).1
  if input.aim is :along(direction) { turn += direction * (1.4 * seconds) }
  if turn.length() == 0.0 { return }
  @camera.turn_stone(turn)
  tour.let_go()
}

// The fraction of a gap that closes in this time, whatever the frame rate.
fn approach(rate: F64, seconds: F64) -> F64 { 1.0 - (-rate * seconds).exp() }
