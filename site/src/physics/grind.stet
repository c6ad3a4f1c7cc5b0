// How finely the beans are ground.
//
// `seepage` is the speed at which water sinks through a soaked bed, `surface` scales how fast
// flavors dissolve, and `dust` is how much of it each cell begins with.
pub table Grind | label: Str | seepage: F32 | surface: F32 | dust: Size {
  fine          | "Fine"     | 0.016        | 1.5          | 24_000
  medium        | "Medium"   | 0.034        | 1.0          | 14_000
  coarse        | "Coarse"   | 0.06         | 0.4          | 5000
}
