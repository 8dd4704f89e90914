expect Layers.read("beauty,Beauty,z,fx_2,None")?.names == ["beauty", "Beauty", "z", "fx_2", "None"]
expect Layers.read("depth,beauty")?.text() == "depth,beauty"
expect Layers.unnamed().count() == 1

test "a malformed, reserved or repeated name is refused" {
  text =
    each("", "a,", ",a", "a, b", "2d", "_a", "a.b", "a-b", "é", "aé", "none", "a,none", "a,b,a")
  expect Layers.read(text) is none
}
