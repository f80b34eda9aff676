// Chooses the masts and zones that the picture draws and names.
import ./flights { Flight }
import ./obstacles { Obstacle }

// This many are named just for being the highest. More would hide the map.
const named_for_height = 30

// Both lists hold indexes into the ranked obstacles, from the highest rank to the lowest.
pub data Landmarks { drawn: List<u32>, named: List<u32> }

fn is_landmark(obstacle: Obstacle) -> Bool { obstacle.shape is :mast(_) | :zone(_, _) }

// `shown` has the sources that the picture's pixels show, in order of rank. The highest masts and
// zones among them are named, and so is each that a dip quotes, even if its pixel shows a higher
// cell. Those are all drawn, and so is every other zone that's shown.
pub fn Landmarks.new(obstacles: [Obstacle], shown: [u32], flown: [Flight]) -> Landmarks {
  shown_landmarks = shown.filter(source => is_landmark(obstacles[source]))
  var wanted = Set.of(shown_landmarks.first_items(named_for_height))
  for flight in flown {
    for dip in flight.verdict.dips { wanted.add(dip.worst.peak.source) }
  }

  named = wanted.keys().filter(source => is_landmark(obstacles[source])).sorted()
  shown_zones = shown_landmarks.filter(source => obstacles[source].shape is :zone(_, _))
  var drawn = (shown_zones + named).sorted()
  drawn.dedup()
  Landmarks { drawn, named }
}
