test "a cube shows two walls and its top, from any side" {
  var sketch = Sketch(Camera(yaw: each(0.45, 2.0, 3.6, 5.2)))
  expect sketch.prism(square(1.0), 0.0, 1.0, color.stone).size == 2
  expect sketch.finish().marks.size == 3
}

test "what's nearer or higher is painted later, whenever it was drawn" {
  var sketch = Sketch(Camera())
  sketch.move_to(point(0.0, 1.0))
  sketch.ball(Spot {}, 2.0, color.gold)
  sketch.move_to(point(0.0, -1.0))
  sketch.ball(Spot {}, 1.0, color.gold)
  sketch.go_up()
  sketch.ball(Spot {}, 3.0, color.gold)
  radii = sketch.finish().marks.map(mark => if mark is :oval(_, size, _) { size.x } else { 0.0 })
  expect radii == [1.0, 2.0, 3.0]
}
