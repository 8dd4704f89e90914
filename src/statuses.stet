// The whole shot at one moment, and the rules that span its layers: whether it's ready, which
// layers it's waiting for, and its one redo list.
import ./findings { Problem }
import ./layers { Layer, Layers }
import ./ranges { Frame, FrameSet }
import ./reports { Report }

pub data LayerStatus {
  report: Report,
  stalled: FrameSet = FrameSet.new(),
  unconfirmed: FrameSet = FrameSet.new(),
}

// All that can be said about a shot at one moment.
pub data Status {
  layers: Layers = Layers.unnamed(),
  by_layer: List<LayerStatus>,
  pending_tickets: List<Text> = [],
  unconfirmed_tickets: List<Text> = [],
  problems: List<Problem> = [],
  shows_shot_redo: Bool = false,  // Whether named layers also get one redo list between them.
} where by_layer.size == layers.count()

// Returns the shot's frames if it's ready.
pub fn Status.ready(self) -> FrameSet? {
  claim (result is not none) == every layer in @by_layer { layer.report.is_ready }
  claim if result is some(frames) {
    every frame: Int {
      frames.includes(frame) == any layer in @by_layer { layer.report.good.includes(frame) }
    }
  }

  if @by_layer.any(layer => not layer.report.is_ready) { return none }
  FrameSet.union(@by_layer.map(layer => layer.report.good))
}

pub fn Status.has_unconfirmed(self) -> Bool {
  claim result
    == (@unconfirmed_tickets.size > 0
      or any layer in @by_layer { not layer.unconfirmed.is_empty() })

  not @unconfirmed_tickets.is_empty() or @by_layer.any(layer => not layer.unconfirmed.is_empty())
}

// A job that's given this list renders every layer afresh, so a frame is left off while any layer
// of it is being written.
pub fn Status.shot_redo(self) -> FrameSet {
  claim every frame: Frame {
    result.includes(frame)
      == ((any layer in @by_layer { layer.report.redo.includes(frame) })
        and not any layer in @by_layer { layer.report.writing.includes(frame) })
  }

  needed = FrameSet.union(@by_layer.map(layer => layer.report.redo))
  needed.without(FrameSet.union(@by_layer.map(layer => layer.report.writing)))
}

pub fn Status.waiting(self) -> List<Layer> {
  claim every layer: Layer {
    result.has(layer) == (layer < @by_layer.size and not @by_layer[layer].report.is_ready)
  }

  var waiting = List<Layer>()
  for layer, status in @by_layer {
    if not status.report.is_ready { waiting.push(layer) }
  }

  waiting
}
