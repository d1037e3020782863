import ../rules/stage { desktop, phone, walk_until, with_two_combs }
import ./flora
import ./picture { at }

test "no blade of grass stands in front of the wax while she waits" {
  var trip = with_two_combs(number: each(1..=8))
  trip.do(:leave_wax, desktop)
  comb = trip.her.pose.place
  for meters in [4.0, 6.0, 7.0, 8.0] {
    walk_until(edit trip, comb, meters)
    for lens in [desktop, phone].map(screen => screen.camera(trip.her.pose)) {
      for tuft in in_sight(lens, trip) {
        depth = lens.depth_of(tuft.place)
        if not (camera.near < depth < lens.depth_of(comb)) or tuft.size == 0.0 { continue }
        for shape in flora.tuft(tuft.look % flora.variety)[0].shapes {
          :polygon(corners) = shape else panic("a blade is a polygon")
          for corner in corners {
            pixel =
              lens.pixel(tuft.place) + at(corner.x, -corner.y) * (tuft.size * lens.focal / depth)
            expect wax.area_of(lens, comb).gap_to(Area { middle: pixel }) > 0.0
          }
        }
      }
    }
  }
}
