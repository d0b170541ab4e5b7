// What can stand on an island. `symbol` is its letter on a chart.
pub table Place | symbol: Str | title: Str    | gets_mail: Bool {
  post_office   | "p"         | "Post Office" | false
  cottage       | "c"         | "Cottage"     | true
  windmill      | "w"         | "Windmill"    | true
  lighthouse    | "l"         | "Lighthouse"  | true
  bakery        | "b"         | "Bakery"      | true
  observatory   | "o"         | "Observatory" | true
  tent          | "t"         | "Big Top"     | true
  grove         | "g"         | "Grove"       | false
  meadow        | "m"         | "Meadow"      | false
  spring        | "s"         | "Spring"      | false
}
