// How finely the beans are ground.
//
// `seepage` is the speed at which water sinks through a soaked bed, and `surface` scales how fast
// flavors dissolve.
pub table Grind | label: Str | seepage: F32 | surface: F32 {
  fine          | "Fine"     | 0.022        | 1.5
  medium        | "Medium"   | 0.042        | 1.0
  coarse        | "Coarse"   | 0.075        | 0.55
}
