import ./cable { Course }
import ./loops { Loops }
import ./samples { add_anchor, at, chain, plug, with_boxes }

test "waypoints are in laying order, with any problems" {
  expect waypoints(Survey.of(chain())).lines() == [
    "voyage,order,cable,box,socket,waypoint,kind,east_m,north_m,paid_out_m,problems",
    "2027,1,A2,J2,1,1,box,40,-40,0,",
    "2027,1,A2,J2,1,2,anchor,40,40,80,",
    "2028,1,A1,J1,5,1,box,0,0,0,",
    "2028,1,A1,J1,5,2,anchor,100,0,100,",
    "2028,2,A3,J3,1,1,box,70,-40,0,has 30 m to lay in loops",
    "2028,2,A3,J3,1,2,bend,85,-20,25,",
    "2028,2,A3,J3,1,3,bend,85,20,65,",
    "2028,2,A3,J3,1,4,anchor,70,40,90,",
    "2029,1,A4,,,1,anchor,0,60,,has no cable",
  ]
}

test "crossings say which cable is on top" {
  expect crossings(Survey.of(chain())).lines() == [
    "on_top,on_top_voyage,beneath,beneath_voyage,east_m,north_m",
    "A1,2028,A2,2027,40,0",
    "A3,2028,A1,2028,85,0",
  ]
}

test "each cable has a recovery list" {
  expect recovery(Survey.of(chain())).lines()
    == ["cable,voyage,lifts,lift_first", "A2,2027,2,A3 A1", "A1,2028,1,A3", "A3,2028,0,"]
}

type Spare = Int where 0 <= it <= 8000

test "following the exported waypoints takes no more than the cable" (spare: Spare, loops: Loops) {
  var built = with_boxes([at(-30, -40)])
  turn = add_anchor(edit built, at(30, 40))
  built.connect(turn, plug(1, 1), 10_000 + spare, Course { loops: [loops] })

  rows = csv.rows(waypoints(Survey.of(built)), ',')
  points = rows[1..].map(
    row => (row[7].to_float() else panic("east"), row[8].to_float() else panic("north"))
  )
  expect points.first() == (-30.0, -40.0) and points.last() == (30.0, 40.0)

  var length = 0.0
  for i in 1..points.size {
    length += (
      (points[i].0 - points[i - 1].0).powi(2) + (points[i].1 - points[i - 1].1).powi(2)
    ).sqrt()
  }

  expect length <= F64(10_000 + spare) / 100.0
}
