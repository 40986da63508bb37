// The search's lowest factor, against published slopes and closed-form answers.
import ./samples { lowest_factor }

test "ACADS problem 1(a), one soil: Bishop's factor is 0.985" {
  expect lowest_factor("""
    ground 20,25 30,25 50,35 70,35
    layer soil weight 20 cohesion 3 friction 19.6
    base 20,20 70,20
    """)
    .is_near(0.985, 0.003)
}

test "ACADS problem 1(c), three soils: Bishop's factor is 1.405" {
  expect lowest_factor("""
    ground 20,25 30,25 50,35 70,35
    layer one weight 19.5 cohesion 0 friction 38
    base 20,25 30,25 40,27 50,29 54,31 70,31
    layer two weight 19.5 cohesion 5.3 friction 23
    base 20,25 30,25 40,27 52,24 70,24
    layer three weight 19.5 cohesion 7.2 friction 20
    base 20,20 70,20
    """)
    .is_near(1.405, 0.003)
}

test "a vertical cut in clay has Taylor's stability number, 3.83, whichever way it faces" {
  ground = each("ground 0,5 15,5 15,0 30,0", "ground 0,0 15,0 15,5 30,5")
  expect lowest_factor("{ground}\nlayer clay weight 20 cohesion 100 friction 0\nbase 0,-9 30,-9")
    .is_near(3.83, 0.005)
}

test "a narrow load on clay has the circular bearing factor, 5.52" {
  expect lowest_factor("""
    ground 0,0 200,0
    layer clay weight 20 cohesion 100 friction 0
    base 0,-20 200,-20
    load 100 from 61 to 63
    """)
    .is_near(5.52, 0.01)
}

test "dry sand has the infinite slope's factor" {
  expect lowest_factor("""
    ground 0,20 10,20 50,0 60,0
    layer sand weight 20 cohesion 0 friction 45
    base 0,-9 60,-9
    min-depth 0.1
    """)
    .is_near(2.0, 0.002)
}
