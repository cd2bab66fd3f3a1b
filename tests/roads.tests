import ../core/road { Road, RoadId }
import ./maps { end_at, network_of, spoke }

test "a road can be added, replaced and removed" {
  var network = network_of([spoke(1, 0)])
  _ = network.put_roads([spoke(1, 90, 2, 0)])
  expect network.road(RoadId(1)) == spoke(1, 90, 2, 0)
  _ = network.remove_road(RoadId(1))
  expect network.road(RoadId(1)) is none
  expect network.remove_road(RoadId(1)) fails :unknown_road(_)
}

test "one bad road refuses the whole batch" {
  var network = network_of([])
  expect network.put_roads([spoke(1, 0), spoke(2, 90, 0, 0)]) fails :no_lanes(_)
  expect network.put_roads([spoke(1, 0), spoke(2, 360)]) fails :bad_bearing(_)
  expect network.put_roads([spoke(1, 0), spoke(1, 90)]) fails :repeated_road(_)
  expect network.put_roads([spoke(1, 0), spoke(2, 0)]) fails :overlapping_road(_)
  expect network.road(RoadId(1)) is none
}

test "roads only share a bearing if one is well above the other" {
  var network = network_of([spoke(1, 0)])
  expect network.put_roads([spoke(2, 0, height_cm: 400)]) fails :overlapping_road(_)
  expect network.put_roads([Road { ..spoke(2, 90), start: end_at(0, 90) }]) fails :overlapping_road(
    _
  )
  _ = network.put_roads([spoke(2, 0, height_cm: 401)])
}

test "a road's place is free once it has moved or gone" {
  var network = network_of([spoke(1, 0), spoke(2, 90)])
  _ = network.put_roads([spoke(1, 90), spoke(2, 0)])
  _ = network.remove_road(RoadId(1))
  _ = network.put_roads([spoke(3, 90)])
}
