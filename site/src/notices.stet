// Every notice that the page gives, and how they're kept out of a rolling train's way. Those that
// are up when it sets off are put away here, and notices.css hides any that come until it stops.
import notices as stets_own
import widgets/toasts
import ./game
import ./par { par }
import ./train { Train }

// The train that the notice of a lower par is about, for as long as it's in the yard.
pub var lower_par_train: Train? = none

// Giving none withdraws the notice.
pub fn set_lower_par_train(dealt: Train?) { @lower_par_train = dealt }

// This notice has to go when its train does, and only a toast with a button can be withdrawn.
task show_lower_par {
  restart on @lower_par_train

  dealt = @lower_par_train else return
  notice = "Here's a train with par {par(dealt)} instead."
  _ = await toasts.show_with_button(notice, "OK", duration: 5s)
}

pub fn report_broken_link() {
  toasts.show("That link has no train to sort, so here's another.")
}

pub fn report_copied_link() {
  toasts.show("The link to this train is copied.", kind: :success)
}

// This one doesn't run out, so that the player has time to copy the link by hand.
pub fn report_uncopied_link(link: Str) {
  toasts.show("This browser wouldn't copy it. The link is {link}", kind: :warning, duration: 0s)
}

// Stet has no call that clears the toasts, so the page clicks each one's × for the player. Its
// class is undocumented, and a new Stet may change it. If so, test/notices.py fails, in
// test_starting_puts_away_every_notice.
const dismiss_button = ".toast-dismiss"

task put_all_away {
  run while game.is_rolling

  // Stet gives some notices by itself, such as that of a failed save. They aren't toasts.
  for notice in stets_own.all { notice.choose(:dismiss) }

  for index in reverse 0..Window.find(dismiss_button, "").size {
    Window.click_match(dismiss_button, index)
  }
}

pub view NoticeList() { <toasts.ToastList/> }
