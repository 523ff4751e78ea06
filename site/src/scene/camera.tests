const head_on = Orbit { yaw: 0.0, pitch: 0.0 }

test "seen head on, right is right, up is up and depth doesn't show" {
  camera = Camera(head_on, vec3(10.0, 10.0, 0.0), 10.0)
  expect camera.outline([vec3(10.0, 10.0, 7.0), vec3(13.0, 12.0, 0.0)]) == "500.0,270.0 530.0,250.0"
}

test "a framed shape fills most of the picture" {
  points = [vec3(0.0, 0.0, 0.0), vec3(40.0, 10.0, 0.0)]
  expect Camera.framing(head_on, points).outline(points) == "100.0,370.0 900.0,170.0"
}

test "zooming keeps what's under the pointer in place" {
  var orbit = head_on
  orbit.follow(Motion { x: 300.0, y: 135.0, scale: 2.0 }, 500.0)
  expect Camera(orbit, Point.zero(), 10.0).outline([vec3(10.0, 0.0, 0.0)]) == "600.0,270.0"
}

test "the camera can't be dragged behind the wall or under the floor" {
  var orbit = head_on
  orbit.follow(Motion { x: 0.0, y: 0.0, dx: 9000.0, dy: -9000.0, pointer_count: 1 }, 1000.0)
  expect (orbit.yaw, orbit.pitch) == (-55.0, 0.0)
}
