import test_tabs { BrowserTab, css }
import ../examples { Example }
import ../rules/fixtures { counterweight, instrument }
import ../testing/tab_helpers { open_job }

with test_tabs

// Chromium measures the labels, so this checks the estimate of their size too.
fn expect_labels_apart(tab: BrowserTab) {
  (names, boxes) = (tab.texts(css(".scene text")), tab.bounding_boxes(css(".scene text")))
  for at, one in boxes {
    covered = boxes[..at].count(other => {
      (one.x < other.x + other.width and other.x < one.x + one.width)
        and (one.y < other.y + other.height and other.y < one.y + one.height)
    })

    expect (names[at], covered) == (names[at], 0)
  }
}

test "in the examples, every part is named and no label prints over another" {
  set_time_limit(120s)
  var plan = each(Example.camera_swap, :upright_trap).plan()
  plan.parts[1].tolerance = 10.0
  tab = open_job(plan)
  tab.resize(each(1280, 390), 800)
  for minute in 0..=plan.end() by 3 {
    tab.type("Playhead", "{minute * 60}")
    expect tab.count(css(".part text")) == 4
    expect_labels_apart(tab)
  }
}

test "where parts are crowded, their labels are moved or left out" {
  set_time_limit(120s)
  var plan = Example.blank.plan()
  plan.setup.first_tilt = each(0, 60)
  plan.parts = List.filled_by(24, at => {
    part = if at % 3 == 0 {
      counterweight(at, 50.0, 1500)
    } else {
      instrument(at, 80.0, at * 150 - 1500)
    }

    name = "{["WWW", "Échelle", "分光器", "Guider"][at % 4]} {Char(u8(65 + at))}"
    Part { ..part, name, place: if at % 5 == 4 { :set_down } else { :on_telescope } }
  })

  tab = open_job(plan)
  tab.resize(each(1280, 390), 800)
  expect 6 <= tab.count(css(".part text")) < 24
  expect_labels_apart(tab)
}

test "two instruments on one mount are both named" {
  var plan = Example.blank.plan()
  plan.parts[2].place = :on_telescope
  tab = open_job(plan)
  tab.resize(1280, 800)
  expect tab.texts(css(".part text"))[..2] == ["Camera", "Spectrograph"]
  expect_labels_apart(tab)
}
