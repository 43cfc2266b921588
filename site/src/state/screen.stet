// The window's size, for the drawings that are laid out to suit it.

pub var size = Window.size()

pub live is_phone = @size.0 < 732

// The picture gets taller as the page gets wider, so a short window gets a narrower page. That
// keeps the rack and its timeline in view together.
pub live page_width = min(@size.0, ((@size.1 - 218) * 11 / 5).clamp(1_060, 1_700))

task follow_window {
  loop {
    await Window.wait_for(["resize"])
    @size = Window.size()
  }
}
