// The search for a comfortable way through a tune. It only chooses among grips and places to
// breathe, and plan.stet makes a correct fingering of whatever it chooses.
import ./bellows { Loudness, Position, room, travel }
import ./grip { Grip }
import ./move { Move }
import ./obstacle { air_for }
import ./stage { Stage }
import ./tune { Chord }

const percent = travel / 100
const breathing_marks: List<Position> = [0, 15 * percent, 50 * percent, 85 * percent, travel]

// Routes that end this close together, on the same grip, count as the same.
const grain = 4 * percent

// Nobody plays exactly to plan, so the last of the travel at each end is kept as a reserve.
const reserve = 12 * percent

// A breath that stops this far short of its mark has been taken.
const near_enough = 4 * percent

// `grip` is a position among its stage's grips.
pub data Choice { grip: Int, start: Position }

// The cheapest way found to the end of a stage. `parent` is its place among the stage before's.
data Route { choice: Choice, end: Position, cost: Int, parent: Int = 0 }

pub spec fn Choice.end(self, stage: Stage, air: Int) -> Int {
  if stage.grips.get(@grip) is some(grip) { @start + grip.direction.sign * air } else { -1 }
}

// Whether the chord has room, and its stage allows the choice.
pub spec fn Choice.is_allowed(self, stage: Stage, air: Int, before: Int) -> Bool {
  end = @end(stage, air)
  0 <= end <= travel and stage.wastes_no_breath(air, before, @start, end)
}

spec fn Route.comes_from(self, before: Int, stage: Stage, air: Int) -> Bool {
  @choice.is_allowed(stage, air, before) and @end == @choice.end(stage, air)
}

pub spec fn are_allowed(
  choices: [Choice],
  stages: [Stage],
  loudness: Loudness,
  openings: [Position],
) -> Bool {
  choices.size == stages.size and every i, choice in choices {
    air = air_for(stages[i].chord, loudness)
    if i == 0 {
      any opening in openings { choice.is_allowed(stages[0], air, opening) }
    } else {
      before = choices[i - 1].end(stages[i - 1], air_for(stages[i - 1].chord, loudness))
      choice.is_allowed(stages[i], air, before)
    }
  }
}

pub proof fn first_breath_can_be_skipped(
  choices: [Choice],
  stages: [Stage],
  loudness: Loudness,
  openings: [Position],
  opening: Position,
) {
  require are_allowed(choices, stages, loudness, openings)
    and (choices.is_empty() or opening == choices[0].start)
  claim are_allowed(choices, stages, loudness, [opening])
}

// Gives a choice for each stage. The first chord starts at one of `openings` if it can.
pub fn cheapest(stages: [Stage], loudness: Loudness, openings: [Position]) -> List<Choice> {
  claim are_allowed(result, stages, loudness, openings)

  var layers = List<List<Route>>()
  for i, stage in stages {
    invariant layers.size == i
    invariant every j, layer in layers {
      every route in layer {
        needed = air_for(stages[j].chord, loudness)
        if j == 0 {
          any opening in openings { route.comes_from(opening, stages[0], needed) }
        } else {
          layers[j - 1].get(route.parent) is some(parent)
            and route.comes_from(parent.end, stages[j], needed)
        }
      }
    }

    air = air_for(stage.chord, loudness)
    marks = copy breathing_marks + stage.slur_marks(air)
    var routes = if i == 0 {
      first_routes(stage, air, marks, openings)
    } else {
      later_routes(stage, air, marks, stages[i - 1], layers[i - 1])
    }

    if stage.is_settled and routes.any(route => route.choice.grip == 0) {
      routes.retain(route => route.choice.grip == 0)
    }

    layers.push(thinned(routes))
  }

  trace_back(layers).map(route => route.choice)
}

// Follows the same grips and breaths from a new opening, or gives none if the air would run out or
// a slur could do with fewer breaths. Each choice is of the first grip.
pub fn retrace(
  moves: [Move],
  stages: [Stage],
  loudness: Loudness,
  opening: Position,
) -> List<Choice>? {
  proved require moves.size == stages.size
  proved require every i, move in moves { move.chord == stages[i].chord }
  claim if result is some(choices) { are_allowed(choices, stages, loudness, [opening]) }

  var choices = List<Choice>(), position = opening
  for i, move in moves {
    invariant are_allowed(choices, stages[..i], loudness, [opening])
    invariant position
      == if i == 0 {
        opening
      } else {
        choices[i - 1].end(stages[i - 1], air_for(stages[i - 1].chord, loudness))
      }

    air = air_for(move.chord, loudness)
    start = if still_breathes(moves[i..], air, position) { move.start } else { position }
    next = try leg(stages[i], 0, air, position, start)
    position = next.end
    choices.push(next.choice)
  }

  choices
}

// Whether the first move's breath has yet to be taken. A slur that's short of air needs all of it.
pub fn still_breathes(moves: [Move], air: Int, position: Position) -> Bool {
  move = moves[0]
  breath = move.breath() else return false
  is_tight = spare_in_slur(moves, position) is some(spare) and spare < reserve
  (breath.to - position) * breath.direction().sign > (if is_tight { 0 } else { near_enough })
    or air > room(position, move.grip.direction)
}

// The least travel that the moves would leave, from `start` to their slur's end or next breath.
// It's negative if the air would run out, and none if no such slur follows the first move.
pub fn spare_in_slur(moves: [Move], start: Position) -> Int? {
  joined = moves[1..].find_where(move => move.chord.slur != :continues or move.breaks_slur())
    else moves.size - 1
  if joined == 0 { return none }
  shift = start - moves[0].start
  spares = moves[..joined + 1].map(move => {
    room(move.end, move.grip.direction) - move.grip.direction.sign * shift
  })

  spares.min()
}

fn first_routes(stage: Stage, air: Int, marks: [Position], openings: [Position]) -> List<Route> {
  claim every route in result {
    any opening in openings { route.comes_from(opening, stage, air) }
  }

  var routes = List<Route>()
  for number in 0..stage.grips.size {
    for opening in openings {
      if leg(stage, number, air, opening, opening) is some(direct) {
        routes.push(direct)
      } else {
        routes.append(marks.filter_map(start => leg(stage, number, air, opening, start)))
      }
    }
  }

  routes
}

fn later_routes(
  stage: Stage,
  air: Int,
  marks: [Position],
  previous: Stage,
  so_far: [Route],
) -> List<Route> {
  claim every route in result {
    so_far.get(route.parent) is some(parent) and route.comes_from(parent.end, stage, air)
  }

  var routes = List<Route>()
  for parent, route in so_far {
    // A breath forgets where the bellows were, so only each grip's cheapest route needs to try one.
    var starts: List<Position> = [route.end]
    if so_far.find_where(other => other.choice.grip == route.choice.grip) == parent {
      starts.extend(marks)
    }

    for number, grip in stage.grips {
      spent = route.cost + finger_cost(previous.grips[route.choice.grip], grip)
      for start in starts {
        next = leg(stage, number, air, route.end, start) else continue
        routes.push(Route { ..next, cost: spent + next.cost, parent })
      }
    }
  }

  routes
}

// One stage by itself, or none if its chord has no room at `start`, or its slur could do better.
fn leg(stage: Stage, grip: Int, air: Int, before: Position, start: Position) -> Route? {
  claim if result is some(route) { route.comes_from(before, stage, air) }

  direction = stage.grips[grip].direction
  if air > room(start, direction) { return none }
  end: Position = start + direction.sign * air
  if not stage.allows(air, before, start, end) { return none }
  cost = breath_cost(stage.chord, (start - before).abs()) + reserve_cost(end)
  Route { choice: Choice { grip, start }, end, cost }
}

// Keeps one of each set of routes that count as the same, and puts the cheapest first.
fn thinned(routes: [Route]) -> List<Route> {
  claim every route in result { routes.has(route) }

  var best = Map<Int, Route>()
  for route in routes {
    edit kept = best.get_or_insert(route.choice.grip * travel + route.end / grain, route)
    if route.cost < kept.cost { kept = route }
  }

  best.values().sorted_by(route => route.cost)
}

fn trace_back(layers: [List<Route>]) -> List<Route> {
  claim result.size == layers.size
  claim every i, route in result {
    layers[i].has(route) and (i == 0 or layers[i - 1].get(route.parent) == result[i - 1])
  }

  last = layers.last() else return []
  var route = last.first() else panic("a playable chord has a mark to start from")
  var path: List<Route> = [route]
  for i in reverse 0..layers.size - 1 {
    invariant path.size == layers.size - i and route == path[path.size - 1]
    invariant every back, found in path {
      at = layers.size - 1 - back
      layers[at].has(found) and (back == 0 or layers[at].get(path[back - 1].parent) == found)
    }

    route = layers[i][route.parent]
    path.push(route)
  }

  path.reversed()
}

// A breath interrupts the tune, which matters least in a rest, and next least at a bar line.
fn breath_cost(chord: Chord, distance: Int) -> Int {
  if distance == 0 { return 0 }
  interruption = if chord.pause >= 200 { 4 } else if chord.starts_bar { 120 } else { 200 }

  // The valve is too quick for a small breath to be easy.
  fuss = if distance < 20 * percent { 40 } else { 0 }
  interruption + fuss + distance / (10 * percent)
}

fn reserve_cost(position: Position) -> Int {
  2 * max(reserve - min(position, travel - position), 0) / percent
}

// The hand is taken to be where the chord's last note is.
fn finger_cost(from: Grip, to: Grip) -> Int {
  left = from.buttons[from.buttons.size - 1]
  reached = to.buttons[to.buttons.size - 1]
  row_change = if left.row == reached.row { 0 } else { 5 }
  reversal = if from.direction == to.direction { 0 } else { 1 }
  2 * (left.place - reached.place).abs() + row_change + reversal
}
