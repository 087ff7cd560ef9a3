// The canvas, and the loop that paints it.
import browser
import ./choices
import ./journey
import ./play
import ./results { Results }
import ./rolling
import ./scene/layout { Layout }
import ./scene/motion { Burial, Motion, Scene }
import ./scene/scene { draw_scene }
import ./stall_buttons { StallButtons }
import ./title { Title }

live scene = Scene {
  game: play.game,
  chosen: if journey.stage == :title {
    none
  } else {
    play.market.speaker().map(_ => choices.stall)
  },
  rolling: rolling.tumbling,
  burial: burial_at(journey.stage),
}

table burial_at(stage: journey.Stage) -> Burial {
  :title    => :rugs
  :market   => :nothing
  :crossing => :everything
  :results  => :stalls
}

pub view Board() {
  <div class="board">
    <canvas
      role="img"
      aria-label="Five stalls in the desert"
      on.mount={await animate(element)}
    ></canvas>
    match journey.stage {
      :title => <Title/>
      :market => <StallButtons/>
      :crossing => {}
      :results => <Results/>
    }
  </div>
}

fn animate(canvas: HTMLCanvasElement) {
  pen = canvas.get_context("2d") else return
  var motion = Motion(@scene), last_frame = await Window.next_frame()
  loop {
    now = await Window.next_frame()

    // For someone who wants less motion, everything is put straight where it's going.
    if Window.matches_media("(prefers-reduced-motion: reduce)") {
      motion = Motion(@scene)
    } else {
      motion.advance(@scene, (now - last_frame) / 1000.0)
    }

    last_frame = now

    // The style sheet keeps the canvas larger than this whenever it's on show.
    (width, height) = (F64(canvas.client_width), F64(canvas.client_height))
    if width < 100.0 or height < 200.0 { continue }
    layout = Layout { width, height, font_size: font_size() }
    sharpness = fit(canvas, layout)
    pen.set_transform(sharpness, 0, 0, sharpness, 0, 0)
    draw_scene(pen, layout, @scene, motion)
  }
}

fn font_size() -> F64 {
  size = window.get_computed_style(document.document_element).font_size
  size.replace("px", "").to_float() else panic("a computed size is in pixels")
}

// Gives the canvas a pixel for each of the screen's, and returns how many those are to a CSS pixel.
fn fit(canvas: HTMLCanvasElement, layout: Layout) -> F64 {
  sharpness = window.device_pixel_ratio.clamp(1.0, 2.5)
  width = (layout.width * sharpness).to_int_clamped(1, 16_000)
  height = (layout.height * sharpness).to_int_clamped(1, 16_000)
  if canvas.width != width { canvas.width = width }
  if canvas.height != height { canvas.height = height }
  sharpness
}
