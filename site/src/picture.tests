import test_tabs { BrowserTab, becomes_true, css, role, wait }
import ./camera { Flat }
import ./player {
  counts, hex, home_of, is_at_ending, open_menu, pin, ride_number, start_ride, throw_at, throw_many,
  toss_to, wait_for_ending,
}
import ./png { Image }
import ./routes { Route }

with test_tabs

// The pin starts at the nearest person, and is moved back from there to allow for the drift.
fn throw_well(tab: BrowserTab, outward: Str) {
  tab.press("space")
  for _ in 0..11 { tab.press("left") }
  for _ in 0..2 { tab.press(outward) }
  tab.press("space")
}

// The picture zooms as it develops, in real time, which would shift the pixels that a test reads.
fn start_steady_ride() -> BrowserTab {
  tab = start_ride()
  tab.set_reduced_motion(true)
  tab
}

// Robin catches two, Pip catches one, and the other twelve are dropped at Old Fen's side.
fn play_to_the_picture() -> BrowserTab {
  tab = start_steady_ride()
  wait(5s)
  for _ in 0..2 { throw_well(tab, "up") }
  wait(2s)
  throw_well(tab, "down")
  wait(4s)
  throw_many(tab, 12)
  expect tab.is_disabled("Pause and aim")
  wait_for_ending(tab, 6s)
  tab
}

// Drops the rest of the basket on the road, which hurries the float to the finish.
fn drop_the_rest(tab: BrowserTab, seconds: F64, count: Int) {
  for _ in 0..count {
    pin(tab, seconds, 1.9 * seconds - 4.0, 0.0)
    tab.press("space")
  }

  wait_for_ending(tab, 8s)
}

fn rosettes(tab: BrowserTab) -> List<Text> {
  ["No rosette", "Bronze rosette", "Silver rosette", "Gold rosette"]
    .filter(label => tab.count(role(:img, label)) > 0)
    .map(label => Text(label))
}

const seats = seating.arrange(Route.named(:thimble_lane).parade().crowd)

fn color_at(tab: BrowserTab, point: Flat) -> Text {
  pixel = point * (tab.bounding_box(css("canvas")).width / seats.size.x)
  hex(tab.color_at(css("canvas"), pixel.x, pixel.y))
}

// The color at a point that's measured from this person's feet.
fn color_beside(tab: BrowserTab, person: Int, offset: Flat) -> Text {
  seat = seats.seats.first_where(seat => seat.person == person) else panic("no seat")
  color_at(tab, seat.feet + offset)
}

// Chromium encodes a picture in real time, which the test's own clock doesn't wait for. Each look
// at the canvas takes a little real time.
fn wait_for_download(tab: BrowserTab, earlier: Int = 0) {
  for _ in 0..5000 {
    if tab.downloads().size > earlier { return }

    _ = tab.color_at(css("canvas"), 1.0, 1.0)
    wait(10ms)
  }
}

test "the picture, the figures and the list all show who got what" {
  set_time_limit(120s)
  tab = play_to_the_picture()
  expect tab.texts(css("h1")) == ["2 of 12 pleased"]
  expect tab.texts(css("dd")) == ["1 of 5", "3", "12", "0", "2"]
  expect rosettes(tab) == ["No rosette"]
  expect tab.texts(css("li"))[..3]
    == ["Robin red heart and yellow star", "Pip teal fish", "Jules nothing"]
  expect tab.count(css("li")) == 12 and tab.count(css(".left-out")) == 10

  expect color_beside(tab, 0, Flat { x: -0.56, y: -1.62 }) == "#e8384f"
  expect color_beside(tab, 0, Flat { x: 0.6, y: -1.64 }) == "#ffc531"
  expect color_beside(tab, 1, Flat { x: -0.58, y: -1.06 }) == "#14b3a3"
  expect color_beside(tab, 2, Flat { x: -0.58, y: -1.66 }) == "#cfe8ea"

  // The basket's row is bare denim, and the row of dropped favors starts with the violet bird.
  expect color_at(tab, Flat { x: 5.3, y: seats.size.y - 1.66 }) == "#5c7ba1"
  expect color_at(tab, Flat { x: 5.3, y: seats.size.y - 0.81 }) == "#8f6be8"

  // Robin's mouth is open in a smile, and Jules's isn't.
  expect color_beside(tab, 0, Flat { y: -1.37 }) == "#7a2638"
  expect color_beside(tab, 2, Flat { y: -1.37 }) != "#7a2638"

  tab.press("space")
  tab.click("Save the picture")
  wait_for_download(tab)
  expect tab.downloads().size == 1
  expect tab.downloads()[0].name == "Thimble Lane.png"
    and tab.downloads()[0].body[1..4] == "PNG".bytes
  expect tab.downloads()[0].body.be32(16) == 1800

  tab.click("Ride again")
  expect counts(tab) == ["0 of 12", "15", "0", "0"]
  tab.reload()
  expect tab.texts(css("small"))[0] == "Best: 2 of 12"
}

test "a favor that was scooped up is held in the picture, and listed as caught" {
  set_time_limit(120s)
  tab = start_steady_ride()
  wait(10s)
  throw_at(tab, 10.0, home_of("Old Fen"), :dart)
  wait_for_ending(tab, 22s)
  expect tab.texts(css("h1")) == ["1 of 12 pleased"]
  expect tab.texts(css("dd")) == ["0 of 5", "1", "0", "14", "1"]
  expect tab.texts(css("li"))[3] == "Old Fen red heart"
  expect color_beside(tab, 3, Flat { x: -0.56, y: -1.21 }) == "#e8384f"
}

test "a ride with no throws ends with a full basket, and leads on to the next street" {
  set_time_limit(120s)
  tab = start_steady_ride()

  // Sixty meters take 31.6 seconds.
  wait(31500ms)
  expect not is_at_ending(tab)
  wait(250ms)
  expect tab.texts(css("dd")) == ["0 of 5", "0", "0", "15", "0"]
  expect color_at(tab, Flat { x: 5.3, y: seats.size.y - 1.66 }) == "#e8384f"
  expect color_at(tab, Flat { x: 5.3, y: seats.size.y - 0.81 }) == "#5c7ba1"
  tab.click("On to Bobbin Bend")
  expect counts(tab) == ["0 of 18", "21", "0", "0"]
}

test "the picture waits for a favor that's thrown at the finish" {
  set_time_limit(120s)
  tab = start_ride()
  wait(31500ms)
  tab.click("Lob")
  throw_many(tab, 1)
  wait(1500ms)
  expect tab.is_disabled("Pause and aim")
  wait(2s)
  expect tab.texts(css("dd"))[1..4] == ["0", "1", "14"]
}

test "six people with nine favors between them earn bronze, and not silver" {
  set_time_limit(120s)
  tab = start_ride()
  wait(5s)
  for name in ["Robin", "Robin"] { toss_to(tab, 5.0, name) }
  wait(3s)
  toss_to(tab, 8.0, "Jules")
  wait(1500ms)
  for name in ["Pip", "Pip"] { toss_to(tab, 9.5, name) }
  wait(1500ms)
  toss_to(tab, 11.0, "Old Fen")
  wait(4s)
  for name in ["Lofty Sam", "Lofty Sam"] { toss_to(tab, 15.0, name) }
  wait(3s)
  toss_to(tab, 18.0, "Noor")
  drop_the_rest(tab, 18.0, 6)

  expect tab.texts(css("h1")) == ["6 of 12 pleased"]
  expect tab.texts(css("dd")) == ["1 of 5", "9", "6", "0", "6"]
  expect rosettes(tab) == ["Bronze rosette"] and tab.count(css(".rosette-bronze")) == 1
  expect tab.is_visible("Half the street or more went home happy.")

  tab.click("All streets")
  expect rosettes(tab) == ["Bronze rosette"] and tab.texts(css("small"))[0] == "Best: 6 of 12"
}

// The colors along a line through the title's letters, after a ride on which these people catch.
fn title_after(catchers: [Str]) -> List<Text> {
  tab = start_steady_ride()
  wait(6500ms)
  for name in catchers { toss_to(tab, 6.5, name) }
  drop_the_rest(tab, 6.5, 15 - catchers.size)
  expect tab.texts(css("h1")) == ["{Set.of(catchers).size} of 12 pleased"]
  expect tab.texts(css("dd"))[1] == "{catchers.size}"
  colors = List.filled_by(80, i => {
    color_at(tab, Flat { x: seats.size.x / 2.0 - 1.0 + F64(i) * 0.025, y: 1.1 })
  })

  tab.close()
  colors
}

test "the picture's title changes with a new person pleased, and not with a repeat catch" {
  set_time_limit(5m)
  with_repeat = title_after(["Robin", "Robin", "Pip"])
  expect with_repeat.has("#fff8ea") and with_repeat.has("#d6455d")
  expect title_after(["Robin", "Pip"]) == with_repeat
  expect title_after(["Robin", "Jules", "Pip"]) != with_repeat
}

// The page's picture at every 45th pixel of the file, each way.
fn sample_page(tab: BrowserTab) -> List<(Int, Int, Text)> {
  box = tab.bounding_box(css("canvas"))
  height = (1800.0 * seats.size.y / seats.size.x).to_int_clamped()
  var samples = List<(Int, Int, Text)>()
  for y in 10..height by 45 {
    for x in 10..1800 by 45 {
      (across, down) = ((F64(x) + 0.5) / 1800.0, (F64(y) + 0.5) / F64(height))
      samples.push((x, y, hex(tab.color_at(css("canvas"), across * box.width, down * box.height))))
    }
  }

  samples
}

fn save(tab: BrowserTab) -> Image {
  earlier = tab.downloads().size
  tab.click("Save the picture")
  wait_for_download(tab, earlier: earlier)
  png.decode(tab.downloads()[earlier].body)
}

// The file has to match the page, and the page has to be left as it was.
fn save_and_compare(tab: BrowserTab) -> Image {
  before = sample_page(tab)
  file = save(tab)
  expect before.all(((x, y, color)) => file.color_at(x, y) == color)
  expect sample_page(tab) == before
  file
}

fn pixel_in_file(meters: F64) -> Int { (meters * 1800.0 / seats.size.x).to_int_clamped() }

test "the saved file is the crowd picture of the ride that has just ended" {
  set_time_limit(120s)
  tab = start_steady_ride()
  wait_for_ending(tab, 32s)
  first = save_and_compare(tab)

  tab.click("Ride again")
  wait(5s)
  toss_to(tab, 5.0, "Robin")
  wait_for_ending(tab, 27s)
  second = save_and_compare(tab)

  // There's sky beside Robin in the first, and the red heart in the second.
  robin = seats.seats.first_where(seat => seat.person == 0) else panic("no seat")
  (x, y) = (pixel_in_file(robin.feet.x - 0.56), pixel_in_file(robin.feet.y - 1.62))
  expect first.color_at(x, y) == "#cfe8ea" and second.color_at(x, y) == "#e8384f"
}

test "Street 999's picture is saved under its name" {
  set_time_limit(120s)
  tab = open_menu()
  ride_number(tab, "999")
  wait_for_ending(tab, 45s)
  expect tab.texts(css("h1")) == ["0 of 23 pleased"]
  _ = save(tab)
  expect tab.downloads()[0].name == "Street 999.png"
}

test "the saved picture is the same after the seamstress has shown how" {
  set_time_limit(3m)
  tab = start_steady_ride()
  wait_for_ending(tab, 32s)
  _ = save(tab)
  tab.click("Show me how")
  wait_for_ending(tab, 60s)
  expect tab.texts(css("dd")) == ["0 of 5", "0", "0", "15", "0"]
  _ = save(tab)
  expect tab.downloads()[1] == tab.downloads()[0]
}

const picture = "Enlarge the crowd picture"
const enlarged = role(:dialog, "The crowd picture, enlarged")
const enlargement = css("#enlargement")

// From the top of a name's letters to their bottom, in the screen's pixels.
fn height_of_ink(tab: BrowserTab, center: Flat) -> Int {
  List.filled_by(19, i => i - 9).count(down => any across in -20..20 {
    color = tab.color_at(enlargement, center.x + F64(across), center.y + F64(down))
    color.r < 110
  })
}

test "on a phone, scrolling the enlarged picture brings each of 29 names into view, large enough" {
  set_time_limit(3m)
  (width, height) = each((360, 640), (740, 360))
  tab = open_menu(has_touch: true)
  tab.set_reduced_motion(true)
  tab.resize(width, height)
  tab.tap("Ride Grand Parade")
  wait_for_ending(tab, 34s)
  tab.tap(picture)

  crowd = Route.named(:grand_parade).parade().crowd
  rows = seating.arrange(crowd)
  scale = tab.bounding_box(enlargement).width / rows.size.x
  frame = tab.bounding_box(css(".scroller"))
  close = tab.bounding_box("Close")
  expect rows.seats.size == 29 and close.y >= 0.0 and close.y + close.height <= frame.y
  expect frame.x + frame.width <= F64(width) and frame.y + frame.height <= F64(height)
  for seat in rows.seats {
    name = (seat.feet + Flat { y: 0.25 }) * scale
    before = tab.bounding_box(enlargement)
    middle = Flat { x: frame.x + frame.width / 2.0, y: frame.y + frame.height / 2.0 }
    tab.scroll_by(css(".scroller"), before.x + name.x - middle.x, before.y + name.y - middle.y)

    // The longest tag is 1.7 m across.
    after = tab.bounding_box(enlargement)
    expect (after.x + name.x - middle.x).abs() + 0.9 * scale <= frame.width / 2.0
    expect (after.y + name.y - middle.y).abs() + 0.2 * scale <= frame.height / 2.0
    if crowd[seat.person].name is "Ren" | "Bee" | "Moss" { expect height_of_ink(tab, name) >= 10 }
  }

  tab.press("escape")
  expect not tab.is_visible(enlarged) and tab.texts(css("h1")) == ["0 of 29 pleased"]
}

test "Enter enlarges the picture and Close returns, and the saved file is unchanged" {
  set_time_limit(120s)
  tab = start_steady_ride()
  wait_for_ending(tab, 32s)
  _ = save(tab)
  small = tab.bounding_box(css("canvas"))
  tab.press_in(picture, "enter")
  expect tab.is_visible(enlarged) and tab.bounding_box(enlargement).width > small.width
  expect tab.is_focused(css(".scroller"))
  tab.click("Close")
  expect not tab.is_visible(enlarged) and tab.is_focused(picture)
  _ = save(tab)
  expect tab.downloads()[1] == tab.downloads()[0]
}

// What's seen on a tag: the bare room at each end, in heights of a letter, and how many separate
// marks each word has.
data Lettering { margins: List<F64>, words: List<Int> }

fn read_tag(file: Image, center: Flat, size: F64, reach: F64, ground: Str) -> Lettering {
  (left, right) = (pixel_in_file(center.x - reach), pixel_in_file(center.x + reach))
  (top, bottom) = (pixel_in_file(center.y - size / 2.0), pixel_in_file(center.y + size / 2.0))
  columns = List.filled_by(right - left, i => left + i)
  bare = columns.filter(x => file.color_at(x, pixel_in_file(center.y)) == ground)
  inked = columns.filter(x => any y in top..bottom { file.color_at(x, y) == "#3b2b3a" })
  expect not bare.is_empty() and not inked.is_empty()

  letter = F64(bottom - top)
  var words: List<Int> = [1]
  for i in 1..inked.size {
    gap = inked[i] - inked[i - 1] - 1
    if F64(gap) > 0.3 * letter { words.push(1) } else if gap > 0 { words[words.size - 1] += 1 }
  }

  margins = [inked[0] - bare[0], bare[bare.size - 1] - inked[inked.size - 1]]
  Lettering { margins: margins.map(margin => F64(margin) / letter), words }
}

// A tag is cut to fit its words, so missing letters leave bare room. In case it was cut short as
// well, the words are counted, and so are the letters of the last one. That takes a font in which
// they don't touch, such as DejaVu Sans.
fn expect_lettered(seen: Lettering, text: Str) {
  words = text.words().list()
  expect seen.margins.all(margin => 0.3 < margin < 0.65)
  expect seen.words.size == words.size and seen.words.last() == words.last()?.size
}

test "the picture letters every name and both counts to their last characters" {
  set_time_limit(120s)
  tab = start_steady_ride()
  wait_for_ending(tab, 32s)
  file = save(tab)
  for (text, rise) in [("In the basket: 15", 1.7), ("Dropped: 0", 0.85)] {
    center = Flat { x: 3.7, y: seats.size.y - rise }
    expect_lettered(read_tag(file, center, 0.22, 1.3, "#fff8ea"), text)
  }

  crowd = Route.named(:thimble_lane).parade().crowd
  for seat in seats.seats {
    seen = read_tag(file, seat.feet + Flat { y: 0.25 }, 0.19, 0.9, "#d8c3a2")
    expect_lettered(seen, crowd[seat.person].name)
  }
}
