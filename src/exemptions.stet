// The frames that are meant to be small, as --allow-small gives them.
import ./layers { Layer, Layers }
import ./ranges { FrameSet }

// With no layer, it applies to them all.
pub data Exemption { layer: Layer?, frames: FrameSet }

pub table Problem | message: LogLine {
  not_frames      | "--allow-small must be a list of frames, such as 1001-1004,1010"
  not_parts       | "--allow-small must be lists of frames, such as 1001;matte:1020-1040"
  unlisted_layer  | "--allow-small names a layer that --layers doesn't list"
}

pub fn parse(text: Str, layers: Layers) -> List<Exemption> {
  if not layers.are_named() {
    return [Exemption { layer: none, frames: FrameSet.read(text) else fail Problem.not_frames }]
  }

  text.split(';').map(part => parse_part(part, layers))
}

fn parse_part(text: Str, layers: Layers) -> Exemption {
  (first, rest) = text.cut(':')
  frames = FrameSet.read((rest else first).trim()) else fail Problem.not_parts
  if rest is none { return Exemption { layer: none, frames } }
  Exemption { layer: layers.find(first.trim()) else fail Problem.unlisted_layer, frames }
}

pub fn frames_in(layer: Layer, exemptions: [Exemption]) -> FrameSet {
  claim every frame: Int {
    result.includes(frame) == any exemption in exemptions {
      (exemption.layer is none or exemption.layer == layer) and exemption.frames.includes(frame)
    }
  }

  applying = exemptions.filter(exemption => (exemption.layer else layer) == layer)
  FrameSet.union(applying.map(exemption => exemption.frames))
}
