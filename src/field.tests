test topic_of {
  "tag"                       => :tag
  "tag-color"                 => :check(:tag_color)
  "right1"                    => :check(:tag_character(1))
  "right020"                  => :check(:tag_character(20))
  "right0"                    => :missing_place
  "right21"                   => :missing_place
  "right99999999999999999999" => :missing_place
  "right"                     => :unknown
  "right+1"                   => :unknown
  "right1x"                   => :unknown
  "tag_color"                 => :unknown
}

test "a field is read in lower case up to its first =, and keeps its text as it was sent" {
  expect parse("Sex=F=M")
    == Field { topic: :check(:sex), name: "sex", value: "f=m", text: "Sex=F=M" }
}
