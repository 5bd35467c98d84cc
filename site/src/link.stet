// How a train is written in the page's address, and the link that shares it.
import browser
import router
import ./game
import ./notices
import ./timetable
import ./train { Train }

// If the address has a train that can't be played, the player is told so.
pub fn read_from_address() -> Train? {
  found = timetable.from_code(try router.query("train"))
  if found is none { notices.report_broken_link() }
  found
}

// Writing the same train twice would take two presses of Back to undo.
pub fn write_in_address(chosen: Train) {
  code = timetable.code(chosen)
  if router.query("train") != code { router.push("?train={code}") }
}

pub action copy_to_clipboard() {
  skip if running

  here = window.location
  address = "{here.origin}{here.pathname}?train={timetable.code(game.current.start)}"
  if await Clipboard.write(address) {
    notices.report_copied_link()
  } else {
    notices.report_uncopied_link(address)
  }
}
