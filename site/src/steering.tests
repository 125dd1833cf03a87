import ./geometry { origin }
import ./pictures
import ./sweep

test "from the middle of a stop's picture, the arrows lead to all of its grains" {
  set_time_limit(120s)
  original = mandala.lay()
  sand = sweep.swept(original, sweep.plan(original)[..each(0, 8, 20, 60)])
  for picture in pictures.take_all(sand, pictures.timetable(4), 24 * 52)[..9] {
    start = picture.grains.min_by(grain => origin.distance_to(grain.home)) else panic("it's empty")
    var reached = Set.of([start]), waiting: List<Grain> = [start]
    while waiting.pop() is some(from) {
      for arrow in Arrow.all {
        grain = next(picture.grains, from, arrow) else continue
        if reached.add(grain) { waiting.push(grain) }
      }
    }

    expect reached.size == picture.grains.size
  }
}
