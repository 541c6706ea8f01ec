fn after(seconds: F64, take magnet: Magnet) -> Magnet {
  for _ in 0..(seconds * 500.0).round().to_int_clamped() {
    magnet.accelerate(0.002)
    magnet.coast(0.002)
  }

  magnet
}

fn resting_at(x: F64, y: F64, tether: Tether = :free) -> Magnet {
  Magnet { tether, motion: Motion { place: vector(x, y) } }
}

const rope = Tether.rope(vector(260.0, 20.0), 250.0)

test "a loose magnet falls 196 mm in a fifth of a second, and ends at rest on the ground" {
  expect after(0.2, resting_at(100.0, 20.0)).motion.place.y.is_near(216.2, 2.5)
  expect after(2.0, resting_at(100.0, 20.0)).motion == Motion { place: vector(100.0, 336.0) }
}

test "on a rope it swings nearly as high as it began, and no higher" {
  var magnet = resting_at(60.0, 170.0, tether: rope), furthest = 0.0
  for _ in 0..400 {
    magnet = after(0.002, magnet)
    furthest = max(furthest, magnet.motion.place.x)
  }

  expect 456.0 < furthest <= 460.0
}

test "a hand brings it to a true rest, at the nearest place that its tether allows" {
  var magnet = resting_at(60.0, 170.0, tether: :rail(170.0))
  magnet.pull_toward(vector(300.0, 20.0))
  motion = after(1.0, magnet).motion
  expect distance(motion.place, vector(300.0, 170.0)) < 0.1 and motion.velocity == zero
}

test "however it's thrown, it stays in the room and on its rope" (aims: List<(i16, i16)>) {
  var magnet = resting_at(260.0, 270.0, tether: rope)
  for (x, y) in aims {
    magnet.pull_toward(vector(F64(x), F64(y)))
    magnet = after(0.03, magnet)
    magnet.hand = none
    magnet = after(0.1, magnet)
    place = magnet.motion.place
    expect distance(place, vector(260.0, 20.0)) < 250.001
    expect 14.0 <= place.x <= 506.0 and place.y >= 14.0
  }
}
