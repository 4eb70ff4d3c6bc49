import ./samples { square }

test "any square can be a station" (x: i32, y: i32) {
  expect Station.read("{x},{y}")?.square == square(x, y)
}

test "a station's coordinates may be written in any way that the log allows" {
  expect Station.read(each("3,-7", "+3,-7", "03,-007", " 3 , -7 "))?.square == square(3, -7)
  expect Station.read("-2147483648,2147483647")?.square == square(-2147483648, 2147483647)
}

test "anything but two coordinates and a comma is refused" {
  expect Station.read(each("", ",", "1", "1,", ",1", "1 1", "1,1,", "1,1,1", "(1,1)")) is none
  expect Station.read(each("a,1", "1,1.0", "2147483648,0", "0,-2147483649")) is none
}
