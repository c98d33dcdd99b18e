// main.tests tries the keyboard on the whole program, while it's busy.
import /test/keystrokes { alt, backspace, down, home, paste }

// Returns the events that the screen gets for the first key in these bytes.
fn events_for(keys: Str, is_alone: Bool) -> List<tui.Event> {
  var heard = tui.InputParser.new(max_paste_bytes), relayed = tui.InputParser.new(max_paste_bytes)
  heard.push(keys)
  heard.flush()
  event = heard.next() else panic("these bytes are a key")
  relayed.push(restate(event, heard.last_bytes(), is_alone))

  // The screen's parser gets no pause, so it isn't flushed.
  var events = List<tui.Event>()
  while relayed.next() is some(next) { events.push(next) }
  events
}

const escape_key = tui.Event.key(:escape, :plain)

expect doubt == :key(:char('?'), :super_ctrl_alt_shift)

test "a key that can't be misread is passed on, however it arrived" {
  (keys, event) = each(
    (escape[..], escape_key),
    ("é", tui.Event.key(:char('é'), :plain)),
    (down[..], tui.Event.key(:down, :plain)),
    (paste("poa")[..], tui.Event.paste("poa")),
  )

  expect events_for(keys, is_alone: each(true, false)) == [event]
}

test "a key that has a use is taken as one key, but is in doubt among others" {
  keys = each(alt("b"), alt("d"), alt("f"), alt(backspace), "{home}")
  expect events_for(keys, is_alone: true) == [event_from(keys)]
  expect events_for(keys, is_alone: false) == [doubt, event_from(keys)]
}

test "an Alt key that has no use is taken as Esc and that key, but is in doubt alone" {
  s_key = tui.Event.key(:char('s'), :plain)
  expect events_for(alt("s"), is_alone: false) == [escape_key, s_key]
  expect events_for(alt("s"), is_alone: true) == [doubt, escape_key, s_key]
}

test "an unknown sequence is dropped, but is in doubt among other keys" {
  expect events_for("{escape}[s", is_alone: true) == []
  expect events_for("{escape}[s", is_alone: false) == [doubt]
}

test "doubt lasts until Ctrl-G, whatever else is pressed" {
  ctrl_g = event_from(keystrokes.allow_saves)
  was_in_doubt = each(false, true)
  expect is_in_doubt_after(doubt, was_in_doubt) and not is_in_doubt_after(ctrl_g, was_in_doubt)
  expect is_in_doubt_after(each(escape_key, event_from("g")), was_in_doubt) == was_in_doubt
}
