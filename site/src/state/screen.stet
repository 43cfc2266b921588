// The window's width, for the drawings that are laid out differently on a phone.

pub var width = Window.size().0

task follow_window {
  loop {
    await Window.wait_for(["resize"])
    @width = Window.size().0
  }
}
