// How many pixels the canvas has. A slow device gets fewer, so that moving about stays smooth.

// Even a quick device gets no more than this, however large and sharp its screen.
const max_pixels = 2_600_000.0
const frames_per_review = 20

pub type Resolution { sharpness: F64 = 1.0, frame_times: List<F64> = [] }

pub fn Resolution.new() -> Resolution { Resolution {} }

// Canvas pixels to one of the page's, for a canvas of this area on a screen of this density.
pub fn Resolution.density(self, area: F64, screen_density: F64) -> F64 {
  min(screen_density, (max_pixels / area).sqrt()) * @sharpness
}

// It goes by the median, so one long frame changes nothing. Nor does a steady 30 frames a second,
// which is what a device that's saving its battery gives.
pub fn Resolution.record_frame(edit self, milliseconds: F64) {
  @frame_times.push(milliseconds)
  if @frame_times.size < frames_per_review { return }
  median = @frame_times.sorted()[frames_per_review / 2]
  @frame_times.clear()
  if median > 40.0 { @sharpness = max(@sharpness - 0.1, 0.6) }
  if median < 18.0 { @sharpness = min(@sharpness + 0.1, 1.0) }
}
