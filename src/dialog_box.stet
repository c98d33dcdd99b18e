// The box around every dialog: how large it is, and how its contents share it with a notice.
import extra/term_ui as ui
import ./layout { Room }
import ./notices { Notice }
import ./styles

// Shares of the screen.
const width_percent = 90
const list_height_percent = 70

pub const usual_list_height = ui.Length.percent(list_height_percent)

// ui.dialog leaves a blank column at each side, inside its border.
const padding_columns = 2

// Whatever has the focus needs a row.
const least_content_rows = 1

// On a shorter screen, a blank row would crowd out the contents.
const least_screen_rows_for_blank = 13

// The notice goes below the contents.
pub data DialogBox { screen: Room, notice: Notice? = none }

// Says when a row is kept for a notice that isn't there, so that the box seldom moves.
pub type BlankRow = not_kept | kept_if_roomy | always_kept

// Draws the box, with its contents, then the notice, and then any line of instructions.
pub fn DialogBox.show(
  self,
  name: Str,
  title: Str,
  height: ui.Length = :fit,
  blank_row: BlankRow = :not_kept,
  instructions: Str? = none,
  contents: fn(),
) {
  keeps_row = match blank_row {
    :not_kept => false
    :kept_if_roomy => @screen.rows >= least_screen_rows_for_blank
    :always_kept => true
  }

  ui.dialog(name, title, width: :percent(width_percent), height: height, () => {
    contents()
    notices.show(@notice, if keeps_row { max(@notice_rows(), 1) } else { @notice_rows() })
    if instructions is some(line) { ui.label(line, style: styles.muted) }
  })
}

// The room inside the border and the padding, if the box is as tall as the screen.
fn DialogBox.inside(self) -> Room {
  width = @screen.columns * width_percent / 100
  Room {
    columns: layout.left_over(width, layout.border + padding_columns),
    rows: layout.left_over(@screen.rows, layout.border),
  }
}

fn DialogBox.notice_rows(self) -> Size {
  inside = @inside()
  min(
    notices.rows_needed(@notice, inside.columns),
    layout.left_over(inside.rows, least_content_rows),
  )
}

// The most room that the contents can have without pushing the notice off the screen.
pub fn DialogBox.content_room(self) -> Room {
  inside = @inside()
  Room { ..inside, rows: layout.left_over(inside.rows, @notice_rows()) }
}

// Draws contents that scroll if they need more than that room.
pub fn DialogBox.scroll(self, contents: fn()) {
  ui.scroll("contents", takes_focus: false, height: :at_most(@content_room().rows), contents)
}

// A box with a list has the usual height, or more if its contents and the notice need that.
pub fn DialogBox.list_height(self, content_rows: Int) -> ui.Length {
  usual = @screen.rows * list_height_percent / 100
  needed = layout.border + content_rows + @notice_rows()
  :fixed(max(usual, min(needed, @screen.rows)))
}
