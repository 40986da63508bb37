import ./samples { section_of }
import ./section { Span }

const small_face = """
  ground 0,3 200,3 400,3 404,0 1000,0
  layer sand weight 20 cohesion 1 friction 30
  base 0,1.2 1000,1.2
  layer clay weight 20 cohesion 9 friction 20
  base 0,-9 1000,-9
  load 50 from 700 to 701
  grid 2

  """

test "corners, outcrops and the edges of loads are landmarks, and a straight vertex isn't" {
  expect landmarks(section_of(small_face)).map(place => place.round_to(6))
    == [0.0, 400.0, 403.0, 405.0, 701.0, 702.0, 1001.0]
}

test "stations gather at a small face, and include the ends of their reach" {
  section = section_of(small_face)
  reach = Reach(section.ground, Span { low: 390.0, high: 409.0 })
  expect for_grid(section, reach).map(place => place.round_to(6))
    == [390.0, 397.0, 400.0, 401.0, 401.5, 403.0, 404.0, 405.0, 406.0, 407.0, 410.0]
}

test "a reach of one point has one station" {
  section = section_of(small_face)
  expect for_grid(section, Reach(section.ground, Span { low: 9.0, high: 9.0 })) == [9.0]
}

test "a layer has closer stations around its outcrops, which a deeper layer doesn't get" {
  section = section_of("""
    ground 0,10 100,10 100,0 200,0
    layer clay weight 20 cohesion 9 friction 20
    base 0,4.7 200,4.7
    layer sand weight 20 cohesion 1 friction 30
    base 0,-9 200,-9
    layer till weight 20 cohesion 9 friction 30
    base 0,-19 200,-19
    """)
  reach = Reach { low: 104.5, high: 105.9 }
  has_both = [0, 1, 2].map(layer => {
    for_layer(section, layer, reach).count(place => (place - 105.3).abs().is_near(0.5, 1e-6)) == 2
  })

  expect has_both == [true, true, false]
}
