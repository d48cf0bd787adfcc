import test_tabs { wait }
import ./player { empty_the_basket, home_of, start_ride, throw_at, wait_for_ending }

test "sound that's turned off stays off after a reload" with test_tabs {
  tab = start_ride()
  wait(1s)
  tab.click("Turn sound off")
  tab.reload()
  tab.click("Ride Thimble Lane")
  expect tab.is_visible("Turn sound on")
  tab.press("m")
  expect tab.is_visible("Turn sound off")
}

type Listener {}

Listener is Speaker {
  fn play(self, _note: Note) {}
}

test "nothing sounds while the sound is off, from the first throw to the fanfare"
    with test_tabs, Speaker = Listener {} {
  set_time_limit(120s)
  tab = start_ride()
  tab.press("m")
  wait(1s)
  empty_the_basket(tab, 15, within: 8s)
  expect Speaker.play.calls.size == 0

  tab.click("Ride again")
  tab.press("m")
  wait(1s)
  expect Speaker.play.calls.size > 0
}

test "a scoop has the three notes of a catch, and no thud" with test_tabs, Speaker = Listener {} {
  set_time_limit(120s)
  tab = start_ride()
  wait(10s)
  throw_at(tab, 10.0, home_of("Old Fen"), :dart)
  wait(1s)

  // The band and the throw are quieter than these.
  loud = Speaker.play.calls.filter(call => call.args.note.volume > 0.1)
  expect loud.map(call => call.args.note.pitch) == [19, 24, 28]
}

fn is_from_the_band(note: Note) -> Bool { note.volume < 0.1 }

fn apart_from_the_band(notes: [Note]) -> List<Int> {
  notes.filter(note => not is_from_the_band(note)).map(note => note.pitch)
}

test "my ride ends with the fanfare, and hers has only its throws and catches"
    with test_tabs, Speaker = Listener {} {
  set_time_limit(3m)
  tab = start_ride()
  wait_for_ending(tab, 32s)
  mine = Speaker.play.calls.map(call => call.args.note)
  expect apart_from_the_band(mine) == [7, 12, 16, 19, 16, 19, 24]

  tab.click("Show me how")
  wait_for_ending(tab, 60s)
  hers = Speaker.play.calls[mine.size..].map(call => call.args.note)
  expect apart_from_the_band(hers).sorted() == [7, 19, 24, 28].flat_map(it => List.filled(12, it))

  // The band has the same notes to play in both.
  expect hers.filter(is_from_the_band) == mine.filter(is_from_the_band)
  expect mine.any(is_from_the_band)
}
