test read {
  "fox"      => :word("fox", none)
  "  fox ! " => :word("fox", :exclamation)
  "fox,"     => :word("fox", :comma)
  "."        => :stop(:period)
  "/END"     => :end
  ""         => :blank
  ","        => :unreadable
  "the fox"  => :unreadable
  "/peek"    => :unreadable
}

test "long text is wrapped between words" {
  expect wrap("word ".repeat(16)) == [" {" word".repeat(15)}", "  word"]
}
