import test_tabs { css, open_tab, wait }
import ../page_helpers {
  Offer, as_coral, as_indigo, end_turns, new_bout_offer, open_bout, open_on, play_count, start_bout,
}

with test_tabs

test "a new bout has the rival and pool that were chosen, and none of the old computer's turn" {
  tab = open_tab("/")
  tab.click("End turn")
  wait(1s)
  start_bout(tab, ["Champion", "Elbow"], button: "Abandon and start")
  wait(5s)
  expect tab.texts(css(".score span")) == ["You", "Champion"]
  expect tab.count(css(`.rock[transform="translate(150.0 -86.6)"]`)) == 1
  expect play_count(tab) == 0
}

test "canceling a new bout leaves the old one alone" {
  tab = open_tab("/")
  tab.click("Split")
  tab.click("New bout")
  tab.click(css("label", showing: "Champion"))
  tab.click("Cancel")
  expect tab.is_visible("Coral has 1 move left") and tab.is_visible("Hatchling")
}

test "the dialog starts on the current bout's kind, and the lessons are to the finish" {
  expect new_bout_offer(open_tab("/")).kind == "To the finish"
  tab = open_bout(["A friend", "To the bell"])
  tab.reload()
  expect new_bout_offer(tab).kind == "To the bell"

  tab.click("Lessons")
  expect tab.is_visible("The tide ebbs after round 3") and new_bout_offer(tab).kind == "To the bell"
  tab.click("Back to the bout")
  expect tab.is_visible("The tide ebbs after round 2")

  start_bout(tab, ["To the finish"])
  expect tab.is_visible("The tide ebbs after round 3")
    and new_bout_offer(tab).kind == "To the finish"
}

test "Rematch and the dialog keep all four choices, and a lesson keeps just the side and the kind" {
  set_time_limit(2m)
  tab = open_bout(["Champion", as_indigo, "Elbow", "To the bell"])
  tab.reload()
  wait(2s)
  while not tab.is_disabled("End turn") {
    end_turns(tab, 1)
    wait(3s)
  }

  expect tab.texts(css(".result h2")) == ["The Champion wins"]
  chosen = Offer {
    rival: "Champion",
    side: as_indigo,
    pool: "Elbow",
    kind: "To the bell",
    prompt: ["Start"],
  }

  expect new_bout_offer(tab, opener: "Change rival or pool") == chosen
  tab.click("Rematch")
  expect tab.stored(:local, "bout")
    == `{"setup":{"computer":["elbow","champion"]},"kind":"bell","side":"indigo","plays":[],"fears":[]}`

  tab.click("Lessons")
  expect new_bout_offer(tab) == Offer { ..chosen, rival: "Hatchling", pool: "Narrows" }
}

test "a side is offered against the computer, and the choice means nothing between friends" {
  tab = open_tab("/")
  tab.click("New bout")
  expect tab.is_visible("You play") and tab.texts(css(".sides label")) == [as_coral, as_indigo]
  expect tab.is_checked(as_coral)
  tab.click(css("label", showing: "A friend"))
  expect not tab.is_visible("You play") and tab.count(css(".sides")) == 0

  for choice in ["Scrapper", as_indigo, "A friend"] { tab.click(css("label", showing: choice)) }
  tab.click("Start")
  wait(5s)
  expect tab.texts(css(".score span")) == ["Coral", "Indigo"]
  expect play_count(tab) == 0 and not tab.is_disabled("End turn")
  expect new_bout_offer(tab).side == as_coral
}

test "a new bout says that it replaces an unfinished one, even from behind the lessons" {
  tab = open_bout(["A friend"])
  expect new_bout_offer(tab).prompt == ["Start"]
  end_turns(tab, 2)
  warned: List<Text> = ["This replaces your unfinished bout, in round 2", "Abandon and start"]
  expect new_bout_offer(tab).prompt == warned
  expect tab.is_visible("Round 2") and play_count(tab) == 2

  tab.click("Lessons")
  expect new_bout_offer(tab).prompt == warned
  tab.click("Scuttle 2 east")
  tab.click("Steal Jab’s 3 with a bigger 4")
  expect new_bout_offer(tab).prompt == warned

  start_bout(tab, [], button: "Abandon and start")
  tab.reload()
  expect tab.is_visible("Round 1") and new_bout_offer(tab).prompt == ["Start"]
}

test "a new bout has no warning if the old one was undone or is over, whatever a lesson has had" {
  tab = open_bout(["A friend"])
  if each(true, false) {
    for label in ["Split", "Undo"] { tab.click(label) }
  } else {
    while not tab.is_visible("Indigo wins") { tab.press("e") }
  }

  expect new_bout_offer(tab).prompt == ["Start"]
  for label in ["Lessons", "Scuttle 1 east"] { tab.click(label) }
  expect new_bout_offer(tab).prompt == ["Start"]
}

test "with a side to choose and a bout to replace, Start is in view without scrolling" {
  tab = open_on(:phone)
  (width, height) = each((390, 844), (1280, 720))
  tab.resize(width, height)
  for label in ["Split", "New bout"] { tab.click(label) }
  wait(1s)
  (frame, button) = (tab.bounding_box(css("dialog")), tab.bounding_box("Abandon and start"))
  expect button.y + button.height <= frame.y + frame.height
  expect not tab.overflows_horizontally(css("dialog"))
}
