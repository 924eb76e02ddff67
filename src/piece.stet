// A piece and its whole history, as the keyframes that the SVG plays. Only this module can add a
// key, so the claims on Piece hold for everything that's drawn.
import ./geometry { Box, Coordinate, Point, Radius }

pub const frames_per_second = 10

pub type Frame = Int where 0 <= it <= 1_000_000_000_000

// A resting piece adds twice its `half_thickness` to a pile. It's drawn larger than that, so the
// pieces in a pile overlap. It lies within `leeway` of its stack's middle, which is near enough to
// touch what it rests on. A seed has only its hub to count on, since its wing may point anywhere.
pub table Kind | half_thickness: Radius | leeway: Radius | smallest: Radius | largest: Radius {
  seed         | 12                     | 10             | 180              | 225
  leaf         | 18                     | 30             | 120              | 170
  flake        | 13                     | 30             | 42               | 66
}

// However a piece is posed, its drawing stays within `radius` of its position.
pub data Look { kind: Kind, radius: Radius, shade: u8 }

// A drawing that was stretched could reach outside its radius.
pub type Face = Int where 0 < it <= 100

// The drawing is turned by `spin` degrees, squashed to `face` percent of its height, and then
// turned by `tilt` degrees.
pub data Pose { at: Point, tilt: Int = 0, face: Face = 100, spin: Int = 0 }

// A piece that's sliding down a pile counts as falling.
pub type Phase = falling | resting | gone

// The piece is in `phase` until its next key, and moves to that key in a straight line.
pub data Key { frame: Frame, pose: Pose, phase: Phase }

// `ground` is the y of the ground's surface. If there's a `deadline`, no step may end after it.
pub data Stage { picture: Box, greeting: Box, ground: Coordinate, deadline: Frame? = none }

pub type Piece {
  pub readonly number: Size,  // which piece of the mix it is
  pub readonly look: Look,
  pub readonly stage: Stage,
  pub readonly keys: List<Key>,
}
  claim @keys.size >= 1

  // It keeps clear of the greeting at each key, and on the way from each to the next.
  claim every key in @keys {
    @stage.greeting.lets_pass(key.pose.at, key.pose.at, @look.radius)
  }
  claim every i in 1..@keys.size {
    @stage.greeting.lets_pass(@keys[i - 1].pose.at, @keys[i].pose.at, @look.radius)
  }

  // Its middle is never below the ground's surface. That goes for the straight steps between too.
  claim every key in @keys { key.pose.at.y <= @stage.ground }

  // It never comes to rest, or leaves the picture, after the deadline.
  claim every key in @keys {
    if key.phase is not :falling and @stage.deadline is some(deadline) { key.frame <= deadline }
  }

  // It starts out of sight, and it's only ever gone when it's out of sight.
  claim is_out_of_sight(@stage, @keys[0].pose.at, @look.radius)
  claim every key in @keys {
    if key.phase is :gone { is_out_of_sight(@stage, key.pose.at, @look.radius) }
  }

  // Time goes forward, a resting piece keeps still, and one that's gone stays gone.
  claim every i in 1..@keys.size {
    @keys[i - 1].frame < @keys[i].frame
      and @keys[i - 1].phase is not :gone
      and if @keys[i - 1].phase is :resting { @keys[i].pose == @keys[i - 1].pose }
  }

  // A falling piece never stops in mid-air, so one that a viewer sees keeping still is resting.
  claim every i in 1..@keys.size {
    if @keys[i - 1].phase is :falling { @keys[i].pose.at != @keys[i - 1].pose.at }
  }

// How many times one piece of the mix is in a list.
pub spec fn copies(pieces: [Piece], number: Int) -> Int {
  pieces.count(piece => piece.number == number)
}

fn is_out_of_sight(stage: Stage, at: Point, radius: Radius) -> Bool {
  stage.picture.lets_pass(at, at, radius)
}

pub fn Piece.new(number: Size, look: Look, stage: Stage, frame: Frame, pose: Pose) -> Piece {
  require is_out_of_sight(stage, pose.at, look.radius)
  require stage.greeting.lets_pass(pose.at, pose.at, look.radius), pose.at.y <= stage.ground

  Piece { number, look, stage, keys: [Key { frame, pose, phase: :falling }] }
}

pub fn Piece.latest(self) -> Key { @keys[@keys.size - 1] }

// Returns none until the piece is released.
pub fn Piece.phase_at(self, frame: Frame) -> Phase? {
  claim (result is none) == (frame < @keys[0].frame)

  // It's the phase of the key that the piece passed most recently.
  claim if result is some(phase) {
    any i in 0..@keys.size {
      @keys[i].phase == phase
        and @keys[i].frame <= frame
        and every later in i + 1..@keys.size { frame < @keys[later].frame }
    }
  }

  if frame < @keys[0].frame { return none }
  passed = @keys.find_last_where(key => key.frame <= frame) else panic("the first key has passed")
  @keys[passed].phase
}

pub fn Piece.can_reach(self, to: Point, frame: Frame) -> Bool {
  if @stage.deadline is some(deadline) and frame > deadline { return false }
  @stage.greeting.lets_pass(@latest().pose.at, to, @look.radius) and to.y <= @stage.ground
}

// Adds a step through the air, and returns true, unless that would cover the greeting, go into the
// ground or miss the deadline. A step that ends out of sight is the piece's last.
pub fn Piece.fly_to(edit self, frame: Frame, pose: Pose) -> Bool {
  require @latest().phase is :falling, frame > @latest().frame, pose.at != @latest().pose.at
  claim result == (old self).can_reach(pose.at, frame)
  claim if not result { self == old self }

  if not @can_reach(pose.at, frame) { return false }
  phase: Phase = if is_out_of_sight(@stage, pose.at, @look.radius) { :gone } else { :falling }
  @keys.push(Key { frame, pose, phase })
  true
}

// Adds a step that ends at rest, and returns true, unless that would cover the greeting, go into
// the ground or miss the deadline. package.stet lets only stack.stet call this and `set_off`, so a
// piece can't rest anywhere else.
pub fn Piece.come_to_rest(edit self, frame: Frame, pose: Pose) -> Bool {
  require @latest().phase is :falling, frame > @latest().frame, pose.at != @latest().pose.at
  claim result == (old self).can_reach(pose.at, frame)
  claim if result { @keys == old @keys + [Key { frame, pose, phase: :resting }] }
  claim @look == old @look and @number == old @number and @stage == old @stage

  if not @can_reach(pose.at, frame) { return false }
  @keys.push(Key { frame, pose, phase: :resting })
  true
}

// Ends a rest.
pub fn Piece.set_off(edit self, frame: Frame) {
  require @latest().phase is :resting, frame > @latest().frame

  @keys.push(Key { frame, pose: @latest().pose, phase: :falling })
}

test "a piece flies round the greeting, but not into it or the ground, and is gone out of sight" {
  stage = Stage {
    picture: Box { left: 0, top: 0, right: 1000, bottom: 1000 },
    greeting: Box { left: 400, top: 400, right: 600, bottom: 600 },
    ground: 1000,
  }

  look = Look { kind: :flake, radius: 50, shade: 0 }
  var piece = Piece(0, look, stage, 0, Pose { at: Point { x: 500, y: -50 } })
  expect not piece.fly_to(1, Pose { at: Point { x: 500, y: 351 } })
  expect not piece.fly_to(1, Pose { at: Point { x: 500, y: 900 } })
  expect piece.fly_to(1, Pose { at: Point { x: 650, y: 350 } })
  expect not piece.fly_to(2, Pose { at: Point { x: 650, y: 1001 } })
  expect piece.fly_to(2, Pose { at: Point { x: 1049, y: 1000 } })
  expect piece.fly_to(3, Pose { at: Point { x: 1050, y: 1000 } })
  expect piece.keys.map(key => key.phase) == [:falling, :falling, :falling, :gone]
}
