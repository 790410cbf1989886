import math { pi }

test from_radians {
  0.0       => 0
  pi / 2.0  => 16_384
  -pi / 2.0 => 49_152
  pi        => 32_768
  -pi       => 32_768
  -1e-9     => 0
}

test step {
  100, 300   => 200
  300, 100   => -200
  65_500, 20 => 56
  20, 65_500 => -56
  0, 32_767  => 32_767
  0, 32_768  => -32_768
}
