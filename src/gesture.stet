// Follows the pointer from a press to its release. It doesn't know which items are disabled.

import ./input { Options, Sample }
import ./layout { Layout, Place }
import ./mark
import ./stroke { Stroke }

// What a release would mean.
pub type Aim = center | nothing | item(Place) | tied(Place, Place)

pub type Gesture { pub readonly stroke: Stroke }

pub fn Gesture.new(press: Sample, options: Options) -> Gesture {
  Gesture { stroke: Stroke(press.at, options.dead_zone) }
}

pub fn Gesture.move_to(edit self, sample: Sample) { @stroke.extend(sample.at) }

pub fn Gesture.aim(self, layout: Layout) -> Aim {
  if @stroke.ends_near(@stroke.start) { return :center }
  match mark.read_mark(layout, @stroke) {
    :unreadable => :nothing
    :found(fit) => :item(fit.item)
    :tied(a, b) => :tied(a, b)
  }
}
