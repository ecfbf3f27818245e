// Drawing the 1,500 rows of the largest round takes about a second, so its screen opens with the
// first of them.

const first_rows = 50

// The page size for a table that has all of its `most` rows on one page, once the screen has shown.
pub helper page_size(most: Int) {
  var is_shown = false
  pub live value = if @is_shown { most } else { first_rows }

  task show_the_rest {
    // The first frame is painted before the second begins.
    _ = await Window.next_frame()
    _ = await Window.next_frame()
    @is_shown = true
  }
}
