// Presses whose replies are lost.
import test_server
import test_tabs { BrowserTab, css }
import server/scenarios { wait }

// The server gets the request in the first two. With `all_replies`, the screen's queries go
// unanswered too.
pub type Loss = its_reply | all_replies | its_request

pub fn start_losing(tab: BrowserTab, loss: Loss) {
  match loss {
    :its_reply => tab.set_network(:lost_reply(test_server.every_time))
    :all_replies => tab.set_network(:lost_reply(test_server.every_time), only: "/_calls/")
    :its_request => tab.set_network(:lost_request(test_server.every_time))
  }
}

// The outage lasts a minute, which is longer than the page tries by itself. The network is then
// back for a minute.
pub fn press_in_outage(tab: BrowserTab, button: Str, loss: Loss = :its_reply) {
  start_losing(tab, loss)
  tab.click(button)
  wait(1m)
  tab.set_network(:ok)
  wait(1m)
}

pub fn says_earlier_try_was_saved(tab: BrowserTab) -> Bool {
  tab.has_text(css("form"), "Your earlier try was saved, so this one wasn't sent.")
}
