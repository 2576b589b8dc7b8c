// The park's regulars. A dog's color is that of its jacket, its arrow, its trail and its owner's
// coat. Its speed is in the park's units a second.
pub table Dog | title: Str | owner: Str | color: Literal | speed: F64 {
  biscuit     | "Biscuit"  | "Ada"      | "#e03131"      | 124.0
  noodle      | "Noodle"   | "Ben"      | "#1c6fe0"      | 114.0
  pepper      | "Pepper"   | "Cleo"     | "#f5b400"      | 128.0
  mochi       | "Mochi"    | "Dev"      | "#f0569f"      | 118.0
  ziggy       | "Ziggy"    | "Edie"     | "#7a3fe0"      | 130.0
  waffles     | "Waffles"  | "Femi"     | "#00a6a6"      | 116.0
  bruno       | "Bruno"    | "Gus"      | "#f76f14"      | 120.0
  fifi        | "Fifi"     | "Hana"     | "#b5179e"      | 122.0
  scout       | "Scout"    | "Ivo"      | "#23308f"      | 126.0
  olive       | "Olive"    | "June"     | "#12703c"      | 117.0
  tank        | "Tank"     | "Kofi"     | "#8f1d3a"      | 112.0
  luna        | "Luna"     | "Lars"     | "#45b5f5"      | 127.0
  pip         | "Pip"      | "Mina"     | "#a98bf5"      | 121.0
  rufus       | "Rufus"    | "Noor"     | "#3d4a57"      | 123.0
}
