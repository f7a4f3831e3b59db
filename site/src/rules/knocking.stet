// When and where the neighboring stones come down, and what that does to the grains under them.
part of race

const seconds_between_knocks = 1.5

// Most knocks fall anywhere, but some fall in a grain's path, and the player gets more of those.
fn Race.send_knocks(edit self) {
  lands_at = @seconds + knock.warning_seconds
  if @seconds < F64(@knocks_sent) * seconds_between_knocks or lands_at > race_seconds - 15.0 {
    return
  }

  aim = match @knocks_sent % 8 {
    2 => ahead_of(@grains[1 + @rng.below(@grains.size - 1)])
    6 => ahead_of(@grain(:you))
    else => sphere.random_place(edit @rng)
  }

  @knocks.push(Knock { number: @knocks_sent, place: knock.peak_near(@stone, aim), lands_at })
  @knocks_sent += 1
}

fn ahead_of(grain: Grain) -> Vec { unit(grain.place + grain.velocity * 2.6) }

// A knock is kept for a while after it lands, as its stone flies off.
fn Race.land_knocks(edit self) {
  claim is_worn_from(@stone, old @stone) and identical(@finders, old @finders)

  now = @seconds
  @knocks.retain(each_knock => now < each_knock.lands_at + knock.warning_seconds)
  at = @knocks.find_where(due => not due.has_landed and now >= due.lands_at) else return
  @knocks[at].has_landed = true
  landing = @knocks[at]
  knock.strike(edit @stone, landing.place)
  @events.push(:knocked(landing.place))
  fling_grains(landing, edit @grains, edit @events)
}

fn fling_grains(landing: Knock, edit grains: List<Grain>, edit events: List<Event>) {
  for racer in Racer.all {
    if not landing.covers(grains[Int(racer)].place) { continue }
    grains[Int(racer)].fling_away_from(landing.place)
    events.push(:flung(racer))
  }
}
