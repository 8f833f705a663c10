// Looks for figures on the map that hide each other. A sign is 42 by 18, and a dial is 18 across.
import ../map/geometry { Point }
import ../rules/puzzles { Puzzle }
import ../words { letter }

// How far a point is from the edge of a sign.
fn distance(point: Point, sign: Point) -> F64 {
  max(0.0, (point.x - sign.x).abs() - 21.0).hypot(max(0.0, (point.y - sign.y).abs() - 9.0))
}

// A dial only shows in the hours when its gauge was read.
pub fn collision_in(puzzle: Puzzle) -> Text? {
  posts = geometry.signposts(puzzle.land)
  for later, post in posts {
    for earlier, other in posts[..later] {
      if (post.sign.x - other.sign.x).abs() < 42.0 and (post.sign.y - other.sign.y).abs() < 18.0 {
        return "signs {letter(earlier)} and {letter(later)} overlap"
      }
    }
  }

  for reach, channel in puzzle.land.channels {
    for step in 0..=20 {
      point = geometry.curve_of(channel).at(F64(step) / 20.0)
      covering = posts.find_where(post => distance(point, post.sign) == 0.0) else continue
      return "sign {letter(covering)} lies across reach {letter(reach)}"
    }
  }

  for reading in puzzle.readings {
    (reach, dial) = (reading.spot.reach, posts[reading.spot.reach].dial)
    if not (7.0 < distance(dial, posts[reach].sign) < 9.0) {
      return "dial {letter(reach)} isn't on the edge of its sign"
    }

    for other, post in posts {
      if other == reach { continue }
      if distance(dial, post.sign) < 9.0 {
        return "dial {letter(reach)} is on sign {letter(other)}"
      }

      shows_too =
        puzzle.readings.any(it => it.spot.reach == other and it.spot.hour == reading.spot.hour)
      if shows_too and dial.distance_to(post.dial) < 18.0 {
        return "dials {letter(reach)} and {letter(other)} overlap"
      }
    }
  }

  none
}
