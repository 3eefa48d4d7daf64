test plain_distance {
  "", ""              => 0
  "", "ann"           => 3
  "kitten", "sitting" => 3
  "john", "jhon"      => 2
  "иван", "иоанн"     => 2
}
