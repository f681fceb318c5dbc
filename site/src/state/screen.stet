// Whether the window is too narrow for the notepad and the preview to be side by side.

const narrow = "(max-width: 760px)"

pub var is_narrow = Window.matches_media(narrow)

task follow_width {
  loop {
    await Window.wait_for(["resize"])
    @is_narrow = Window.matches_media(narrow)
  }
}
