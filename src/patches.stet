// How far the brush or the scraper can get from the area that was asked for.
import ./description { Area }
import ./frame { Frame, are_in_order }

// The farthest that a patch's ragged edge strays, as a share of its width or height. The brush and
// the scraper both have to keep to this, since no pixel beyond it is looked at.
pub const max_stray: F32 = 0.25

// The pixels that a job has to look at, so that a small patch is quick on any panel.
pub fn within_reach(area: Area, frame: Frame) -> List<Int> {
  claim are_in_order(result, frame.pixel_count())
  claim area is :patch(_, _) or result == range_list(0, frame.pixel_count())

  match area {
    :everywhere | :on(_) => List.filled_by(frame.pixel_count(), index => index)
    :patch(center, size) => {
      reach = size * (0.5 + max_stray)
      frame.indexes_between(center - reach, center + reach)
    }
  }
}
