// What it means when a pointer lands while another has already begun a gesture.

pub type Meaning = new_gesture | pinch | stray

// How long ago the gesture began, and how far its stroke has gone, if it has one.
pub data Progress { ms: Int, pixels: Int }

// The two fingers of a pinch don't land quite together, and the first may slide meanwhile.
const pinch_slack = Progress { ms: 250, pixels: 16 }

pub fn meaning_of(second: PointerEvent, first: PointerEvent, progress: Progress) -> Meaning {
  spec is_another_finger = second.touch and not second.pen and second.id != first.id

  // A resting palm never keeps a pen from drawing.
  claim if second.pen and first.touch { result == :new_gesture }

  // A touch never takes away a pen's stroke, nor one that a finger is well into.
  claim if is_another_finger and (not first.touch or (progress.ms > 300 and progress.pixels > 20)) {
    result == :stray
  }

  // Two fingers can always pinch, if they land together or the first has held still.
  claim if is_another_finger and first.touch and (progress.ms < 200 or progress.pixels < 10) {
    result == :pinch
  }

  if second.id == first.id or (second.pen and first.touch) { return :new_gesture }
  is_under_way = progress.ms > pinch_slack.ms and progress.pixels > pinch_slack.pixels
  if second.touch and first.touch and not is_under_way { :pinch } else { :stray }
}
