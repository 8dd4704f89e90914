import ./helpers { layers_of }

// Returns each layer's exempt frames.
fn exempt(text: Str, list: Str = "beauty,matte") -> List<Text> {
  layers = layers_of(list)
  exemptions = parse(text, layers)
  List.filled_by(layers.count(), layer => frames_in(layer, exemptions).text())
}

expect exempt("1001;matte:1020-1040") == ["1001", "1001,1020-1040"]
expect exempt("matte:3; matte : 5, 7 ;4;1") == ["1,4", "1,3-5,7"]
expect exempt("none;beauty:2;matte:none") == ["2", "none"]
expect exempt(each("", "1;", "matte", "matte:", "matte:2-1", "matte:1:2")) fails :not_parts
expect exempt(each("fx:3", "1;Matte:3", ":3", "beauty,matte:3")) fails :unlisted_layer

expect exempt("1,3-4", list: "") == ["1,3-4"]
expect exempt(each("1;2", "matte:3", ""), list: "") fails :not_frames
