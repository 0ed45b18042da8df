// Paints what's too far away to move as the wanderer walks.
import browser
import ../rules/camera { Camera }
import ../rules/panes { Pane }
import ./color { css }
import ./palettes { palette_of }

pub fn paint(pen: CanvasRenderingContext2D, camera: Camera, pane: Pane) {
  palette = palette_of(pane.world)
  air = pen.create_linear_gradient(0, camera.horizon, 0, camera.horizon - 0.7 * camera.focal_length)
  air.add_color_stop(0.04, css(palette.horizon))
  air.add_color_stop(0.42, css(palette.sky))
  air.add_color_stop(1, css(palette.zenith))
  pen.fill_style = air
  pen.fill_rect(0, 0, camera.width, camera.horizon + 1.0)
}
