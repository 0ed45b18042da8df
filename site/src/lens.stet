// What's at each pixel of the picture. It measures in the page's pixels, as the pointer does, and
// not in the canvas's.
import ./journey
import ./rules/camera { Camera }
import ./rules/hoops
import ./rules/pedestal
import ./rules/space { Vec }
import ./rules/worlds { Opening }
import ./wanderer

pub type Pixel = (F64, F64)

var size = (1.0, 1.0)

live viewpoint = Camera(wanderer.pose, @size.0, @size.1)

pub live width = @size.0
pub live middle: Pixel = (@size.0 / 2.0, @size.1 / 2.0)

// Where a walk forward is headed. It keeps level, wherever the wanderer is looking.
pub live level_ahead: Pixel = (@middle.0, @viewpoint.horizon)

pub fn resize(to: (F64, F64)) { @size = to }

pub fn ray(pixel: Pixel) -> Vec { @viewpoint.ray(pixel.0, pixel.1) }

pub fn openings_at(pixel: Pixel) -> List<Opening> { hoops.sight(@viewpoint.eye, ray(pixel)) }

pub fn shows_pedestal(pixel: Pixel) -> Bool {
  pedestal.is_at(@viewpoint, pixel.0, pixel.1, journey.muddle, journey.here)
}
