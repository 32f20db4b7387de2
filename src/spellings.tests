test of {
  "is/are"          => ["is", "are"]
  "a/an/the"        => ["a", "an", "the"]
  "box,/Boxes,"     => ["box,", "Boxes,"]
  "fig/fig"         => ["fig", "fig"]
  "isn't/aren’t"    => ["isn't", "aren’t"]
  "fig"             => none
  "/"               => none
  "/home/ann"       => none
  "src/tests/"      => none
  "http://shop/fig" => none
  `"yes/no"`        => none
  `5"/6in`          => none
  `km\/h`           => none
  `km\/h/kph`       => ["km/h", "kph"]
  `a\//\/`          => ["a/", "/"]
  `a\\/b/c\d`       => [`a\/b`, `c\d`]
}
