// Which way up the egg lies, and how rolling changes that. The egg has six sides, and each roll
// tips it a quarter turn, as a die tips over an edge.

pub table Direction | columns: Int | rows: Int {
  north             | 0            | -1
  east              | 1            | 0
  south             | 0            | 1
  west              | -1           | 0
}

pub fn Direction.opposite(self) -> Direction {
  claim result.columns == -@columns and result.rows == -@rows

  match self {
    :north => :south
    :east => :west
    :south => :north
    :west => :east
  }
}

// Left and right are the dragon's own. Each side lies along an axis of the egg.
pub table Side | label: Str   | x: Int | y: Int | z: Int {
  tip          | "tip"        | 0      | 1      | 0
  base         | "base"       | 0      | -1     | 0
  left         | "left side"  | 1      | 0      | 0
  right        | "right side" | -1     | 0      | 0
  front        | "front"      | 0      | 0      | 1
  back         | "back"       | 0      | 0      | -1
}

pub fn Side.opposite(self) -> Side {
  claim result.x == -@x and result.y == -@y and result.z == -@z

  match self {
    :tip => :base
    :base => :tip
    :left => :right
    :right => :left
    :front => :back
    :back => :front
  }
}

pub type Pose { east: Side, north: Side, pub readonly up: Side }
  // A pose is one that a solid egg can have. It's never a mirror image, with the wings swapped.
  claim is_right_handed(@east, @north, @up)

// The third axis is the cross product of the first two.
spec fn is_right_handed(a: Side, b: Side, c: Side) -> Bool {
  c.x == a.y * b.z - a.z * b.y and c.y == a.z * b.x - a.x * b.z and c.z == a.x * b.y - a.y * b.x
}

// An egg is laid on its back, with its tip to the north.
pub fn Pose.new() -> Pose { Pose { east: :left, north: :tip, up: :front } }

pub fn Pose.down(self) -> Side { @up.opposite() }

pub fn Pose.facing(self, direction: Direction) -> Side {
  match direction {
    :north => @north
    :east => @east
    :south => @north.opposite()
    :west => @east.opposite()
  }
}

pub fn Pose.rolled(self, direction: Direction) -> Pose {
  // The side that led the way goes underneath, and the top takes its place.
  claim result.down() == @facing(direction)
  claim result.facing(direction) == @up

  match direction {
    :north => Pose { east: @east, north: @up, up: @north.opposite() }
    :east => Pose { east: @up, north: @north, up: @east.opposite() }
    :south => Pose { east: @east, north: @down(), up: @north }
    :west => Pose { east: @down(), north: @north, up: @east }
  }
}

// The same path, walked from its far end.
pub spec fn way_back(path: [Direction]) -> [Direction] {
  first = path.first() else return []
  way_back(path[1..]) + [first.opposite()]
}

pub spec fn after(pose: Pose, path: [Direction]) -> Pose {
  first = path.first() else return pose
  after(pose.rolled(first), path[1..])
}

proof fn one_more_roll(pose: Pose, path: [Direction], last: Direction) {
  claim after(pose, path + [last]) == after(pose, path).rolled(last)

  if path.size > 0 { one_more_roll(pose.rolled(path[0]), path[1..], last) }
}

// Rolling back along a path of any length restores the egg's orientation.
pub proof fn rolling_back_restores(pose: Pose, path: [Direction]) {
  claim after(after(pose, path), way_back(path)) == pose

  if path.size > 0 {
    rolling_back_restores(pose.rolled(path[0]), path[1..])
    one_more_roll(after(pose, path), way_back(path[1..]), path[0].opposite())
  }
}
