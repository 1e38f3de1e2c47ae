// Nothing that a person writes is lost, unless they type over it.
import json
import random
import test_tabs { BrowserTab, css, open_blank_tab, open_tab, wait }
import ./steps { follow_link, kept_notes }
import ../notes { Notes }

with test_tabs

type Step =
  | write
  | write_and_close
  | follow_link
  | undo
  | let_undo_go
  | reload
  | reopen
  | change_size
  | bring_back

fn take_step(step: Step, edit tab: BrowserTab, text: Str) {
  match step {
    :write => tab.type("Shorthand", text)
    :write_and_close => {
      passing = open_tab("/")
      passing.type("Shorthand", text)
      passing.close()
    }
    :follow_link => follow_link(tab, Notes { first: text })
    :undo => if tab.count(css(".toast")) == 1 { tab.click("Undo") }
    :let_undo_go => wait(21s)
    :reload => tab.reload()
    :reopen => {
      tab.close()
      tab = open_tab("/")
    }
    :change_size => tab.type("Contract size", "10 shares a contract")
    :bring_back => if tab.is_visible("Earlier notes") {
      tab.click("Earlier notes")
      tab.click(css(".earlier li:last-child button", text: "Open"))
    }
  }
}

// A session takes seconds in Chromium, so this draws a few.
test "whatever three tabs do, all that wasn't typed over can be got back" {
  set_time_limit(120s)
  var rng = random.new(each(0..12))
  open_blank_tab().store(:local, "notes", json.encode(Notes { first: "# first" }))
  var tabs = List.filled_by(3, _ => open_tab("/"))
  var owed: List<Text> = ["# first"]
  for count in 0..16 {
    (which, step) = (rng.below(3), Step.all[rng.below(Step.all.size)])
    before = if step == :write_and_close { kept_notes()[0] } else { tabs[which].value("Shorthand") }
    take_step(step, edit tabs[which], "# {count}")

    // What's typed over is gone, unless another tab still shows it.
    if step is :write | :write_and_close {
      owed.retain(it => it != before)
      owed.push("# {count}")
    }

    owed.append(tabs.map(it => it.value("Shorthand")))
  }

  kept = kept_notes()
  expect owed.filter(it => not kept.has(it)) == []
}
