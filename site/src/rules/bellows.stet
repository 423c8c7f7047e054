// How the bellows move, and what sounds while they do. Everything that the page plays, whether for
// the learner or for the coach, comes from `squeeze`.
import ./note { Pitch }
import ./tuning { Button, Direction }

// One unit of air is what one reed uses in a millisecond at a pressure of 1. So the whole travel
// lasts six seconds for one note at medium loudness.
pub const travel = 300_000

// The open air valve passes as much air as this many reeds.
pub const valve_reeds = 6

// 0 is shut, and `travel` is as far open as the bellows go.
pub type Position = Int where 0 <= it <= travel
pub type Pressure = Int where 0 <= it <= 100

pub table Loudness | title: Str | pressure: Pressure {
  soft             | "Soft"     | 30
  medium           | "Medium"   | 50
  loud             | "Loud"     | 75
}

// An arm that's moving the bellows, and will stop when they get to `toward`.
pub data Arm { toward: Position = 0, pressure: Pressure = 0 }

pub data Hands { buttons: List<Button> = [], is_valve_open: Bool = false, arm: Arm = Arm {} }

pub data Sound { pitches: List<Pitch> = [], pressure: Pressure = 0 }

// What the bellows did in a stretch of time.
pub data Motion {
  from: Position,
  to: Position,
  sound: Sound = Sound {},
  is_through_valve: Bool = false,
}

// A stretch of travel that's made with the air valve.
pub data Breath { from: Position, to: Position } where from != to

pub fn Breath.between(from: Position, to: Position) -> Breath? {
  if from == to { none } else { Breath { from, to } }
}

pub fn Breath.direction(self) -> Direction {
  if @to < @from { :push } else { :pull }
}

pub fn Motion.breath(self) -> Breath? {
  if @is_through_valve { Breath.between(@from, @to) } else { none }
}

pub fn Motion.still(position: Position) -> Motion { Motion { from: position, to: position } }

pub fn Motion.direction(self) -> Direction? { direction_between(@from, @to) }

pub fn direction_between(from: Position, to: Position) -> Direction? {
  if to < from { :push } else if to > from { :pull } else { none }
}

pub fn end_of_travel(direction: Direction) -> Position {
  match direction {
    :push => 0
    :pull => travel
  }
}

// The travel that's left in a direction.
pub fn room(position: Position, direction: Direction) -> Int {
  (end_of_travel(direction) - position).abs()
}

pub fn percent_open(position: Position) -> Int { (position * 100 + travel / 2) / travel }

pub fn squeeze(from: Position, hands: Hands, milliseconds: Size) -> Motion {
  claim result.from == from

  // Still bellows make no sound.
  claim if result.to == from { result.sound.pitches.is_empty() }

  // Each button that's down sounds its note for the way that the bellows went, and nothing else
  // sounds. So the air valve by itself is silent.
  claim if result.to < from {
    result.sound.pitches == hands.buttons.map(button => button.push)
  }

  claim if result.to > from {
    result.sound.pitches == hands.buttons.map(button => button.pull)
  }

  claim if result.to != from { result.sound.pressure == hands.arm.pressure }

  claim (result.breath() is not none) == (hands.is_valve_open and result.to != from)

  // The bellows never go against the arm or past it, and with nothing open they're airtight.
  claim min(from, hands.arm.toward) <= result.to <= max(from, hands.arm.toward)
  claim if hands.buttons.is_empty() and not hands.is_valve_open { result.to == from }

  // With something open, they never stick.
  claim if result.to == from and (hands.is_valve_open or not hands.buttons.is_empty()) {
    hands.arm.toward == from or hands.arm.pressure == 0 or milliseconds == 0
  }

  openings = hands.buttons.size + (if hands.is_valve_open { valve_reeds } else { 0 })
  air = openings * hands.arm.pressure * milliseconds
  to: Position = hands.arm.toward.clamp(from - air, from + air)
  direction = direction_between(from, to) else return Motion.still(from)
  pitches = hands.buttons.map(button => button.pitch(direction))
  sound = Sound { pitches, pressure: hands.arm.pressure }
  Motion { from, to, sound, is_through_valve: hands.is_valve_open }
}

// One more button takes the bellows further in the same time, unless they've already arrived.
pub proof fn chords_use_more_travel(from: Position, few: Hands, more: Hands, milliseconds: Size) {
  require few.arm == more.arm and few.is_valve_open == more.is_valve_open
  require few.buttons.size < more.buttons.size and few.arm.pressure > 0 and milliseconds > 0

  spec with_few = squeeze(from, few, milliseconds).to
  spec with_more = squeeze(from, more, milliseconds).to
  claim with_few == few.arm.toward or (with_more - from).abs() > (with_few - from).abs()
}

// The hand drags the bellows by an elastic strap. These are the stretch that gives full pressure,
// and the pressure below which friction holds the bellows still.
const full_stretch = 45_000
const least_pressure = 8

// `hand` is measured as a Position is, but may be beyond either end of the travel.
pub fn drag(position: Position, hand: Int) -> Arm {
  // The arm heads for the hand, and friction holds it back only if the hand is very close.
  claim if result.pressure > 0 { result.toward == hand.clamp(0, travel) }
  claim if (hand - position).abs() <= travel / 100 { result.pressure == 0 }
  claim if (hand - position).abs() >= travel / 80 { result.pressure > 0 }

  pressure = min((hand - position).abs() * 100 / full_stretch, 100)
  if pressure < least_pressure { return Arm {} }
  Arm { toward: hand.clamp(0, travel), pressure }
}

// Dragging toward shut plays the push notes, and toward open the pull notes, while there's travel.
pub proof fn bellows_follow_the_hand(from: Position, hand: Int, hands: Hands, milliseconds: u16) {
  require hands.arm == drag(from, hand) and not hands.buttons.is_empty() and milliseconds > 0

  spec motion = squeeze(from, hands, milliseconds)
  claim min(from, hand) <= motion.to <= max(from, hand)
  claim if hand <= from - travel / 80 and from > 0 {
    motion.to < from and motion.sound.pitches == hands.buttons.map(button => button.push)
  }

  claim if hand >= from + travel / 80 and from < travel {
    motion.to > from and motion.sound.pitches == hands.buttons.map(button => button.pull)
  }
}

// A harder drag is never quieter, either way. Once it has overcome friction, each hundredth of the
// travel makes it louder, up to full pressure, which takes more than a tenth.
pub proof fn harder_drags_are_louder(position: Position, gentle: Int, hard: Int) {
  spec extra = (hard - position).abs() - (gentle - position).abs()
  spec quieter = drag(position, gentle).pressure
  spec louder = drag(position, hard).pressure
  claim if extra >= 0 { louder >= quieter }
  claim if extra >= travel / 100 and 0 < quieter < 100 { louder > quieter }
  claim if quieter == 100 { (gentle - position).abs() > travel / 10 }
}
