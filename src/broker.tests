test room_for {
  none     => 200_000
  64 << 20 => 6_710
  2 << 30  => 200_000
}
