import ../camera { spot }

test "a sentry walks the whole of his beat, and never jumps or leaves it" {
  sentry = Actor {
    figure: :person(:sentry),
    route: [0.0, 1.0, 2.0].map(x => spot(x, 0.0, 1.0)),
    seed: each(0..4),
  }

  places = List.filled_by(400, i => sentry.place_at(F64(i) / 10.0).x)
  expect places.has(0.0) and places.has(2.0) and places.all(x => 0.0 <= x <= 2.0)
  for i in 1..places.size { expect (places[i] - places[i - 1]).abs() < 0.041 }
}

test "no two kinds of resident look alike" {
  others: List<Figure> = [
    :knight, :horse, :sheep, :hen, :swan, :dove, :flag, :smoke, :spray, :sparks, :sails, :beam,
    :ripple, :boat,
  ]
  figures = Calling.all.map(calling => Figure.person(calling)) + others
  looks = figures.map(
    figure => Actor { figure, route: [spot(1.0, 1.0, 0.0)], seed: 0 }.pose(Camera(), 0.0).marks
  )
  for i, look in looks {
    expect (figures[i], looks.count(it => it == look)) == (figures[i], 1)
  }
}
