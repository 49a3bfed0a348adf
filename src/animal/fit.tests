import ../helpers { load, request_for }

fn points_for(fields: Str) -> Int {
  listed = load(["Ana,blue 417; K52,goat,,red,horns"])
  listed.animals[0].points(:first_in_hand, request_for(fields).clues) else panic("it fits")
}

test points_for {
  "species=goat"        => 2
  "horns=yes color=red" => 4
  "color=dark-red"      => 2
  "color=brown"         => 1
  "color=gray"          => 1
  "sex=f"               => 0
  "tag=none"            => 0
  "tag=417"             => 6
  "tag=4?7"             => 4
  "tag=411"             => 3
  "right1=7"            => 2
  "right4=0"            => 1
  "other-tag=k52"       => 6
  "other-tag=x5"        => 2
  "tag-color=blue"      => 2
  "tag-color=green"     => 1
}
