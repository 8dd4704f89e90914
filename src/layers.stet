// The layers that a shot lands as, such as beauty and depth.

// A layer's position in the list. A shot whose layers aren't named is just layer 0.
pub type Layer = Size

pub type Layers { pub readonly names: List<Text> = [] }

pub Layers is Equal

pub fn Layers.unnamed() -> Layers { Layers {} }

pub fn Layers.are_named(self) -> Bool { not @names.is_empty() }

pub fn Layers.count(self) -> Size { max(@names.size, 1) }

pub fn Layers.find(self, name: Str) -> Layer? { @names.find_where(listed => listed == name) }

// Returns what begins each line about the layer, which is nothing if it has no name.
pub fn Layers.label(self, layer: Layer) -> Text {
  if @are_named() { "layer {@names[layer]}: " } else { "" }
}

pub Layers is Shown, FromText {
  misfit = "must be a list of different names, such as beauty,depth. "
    + "Each is a letter and then letters, digits or _, and isn't none"

  fn text(self) -> Text { @names.join(",") }

  fn read(text: Str) -> Layers? {
    var names = List<Text>()
    for name in text.split(',') {
      if not is_name(name) or names.has(name) { return none }
      names.push(name)
    }

    Layers { names }
  }
}

// An empty list is printed as "none", so no layer can be called that.
fn is_name(text: Str) -> Bool {
  first = text.get(0) else return false
  first.is_letter()
    and text.bytes.all(byte => byte.is_letter() or byte.is_digit() or byte == '_')
    and text != "none"
}
