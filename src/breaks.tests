test break_minutes_for {
  119  => 0
  120  => 10
  360  => 10
  361  => 20
  480  => 20
  599  => 20
  600  => 30
  840  => 30
  841  => 40
  1080 => 50
}
