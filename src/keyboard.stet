// Hears each key as it's pressed, even while the screen is busy with the file.
//
// A terminal sends Alt-B as Esc and b, and Home as Esc, O and H. Only the pause after an Esc shows
// that it was a key of its own, and keys that are left waiting lose their pauses. So a thread that
// has nothing else to do reads them, and passes them on in a form that needs no pause.
//
// A slow connection can take out pauses too, and then this has to guess. If the guess is in doubt,
// the user may not be where they think they are, so nothing is saved until they press Ctrl-G. The
// listener sends `doubt` ahead of such keys, `view.show` keeps track with `is_in_doubt_after`, and
// `App.save` does nothing meanwhile but show `held_up_message`.
import cores
import screen_io { ScreenIo }
import tasks
import extra/tui

const escape = "\x1b"
const paste_start = "\x1b[200~"
const paste_end = "\x1b[201~"

// Esc as kitty's keyboard protocol writes it, which can't be the start of another key.
const whole_escape = "\x1b[27u"

// Comes ahead of keys that may have been misread. It's Super-Ctrl-Alt-Shift-? in kitty's protocol,
// which no keyboard has as a key.
const doubt_bytes = "\x1b[63;16u"
const doubt = event_from(doubt_bytes)

const allow_saves = tui.Event.key(:char('g'), :ctrl)

pub const held_up_message =
  "Not saved: some keys ran together. If this is right, press Ctrl-G and try again."

pub fn is_in_doubt_after(event: tui.Event, was_in_doubt: Bool) -> Bool {
  event == doubt or (was_in_doubt and event != allow_saves)
}

fn event_from(sent: Str) -> tui.Event {
  var parser = tui.InputParser.new(sent.size)
  parser.push(sent)
  parser.next() else panic("these bytes are a whole key")
}

// As in term_ui, a longer paste arrives as several.
const max_paste_bytes = 16 << 20

pub data NoThread {}

pub NoThread is Shown {
  fn text(self) -> Text { "the system refused a thread to read it" }
}

locked port Listener = cores.Crew<Bool>

// Listens to the terminal until `body` ends. That gets the keys through a `Relay`.
pub fn listen_during<R: Copy + Owned, E: Copy>(body: concurrent fn() -> R fails E) -> R {
  with Listener = cores.Crew<Bool>.new() {
    cores.with_threads(
      Listener,
      () => {
        if not Listener.start(true) { fail NoThread {} }
        outcome = body()
        Heard.close()
        outcome
      },
      _ => tasks.cancel_when(listen, () => _ = heard_more.wait_until(() => Heard.is_closed())),
    )
  }
}

fn listen() {
  var parser = tui.InputParser.new(max_paste_bytes), last_read = List<u8>()
  loop {
    match tasks.limit_waits(parser.next_timeout() else forever, () => Stdin.read(64 << 10)) {
      :ok(bytes) => {
        parser.push(bytes)
        last_read = bytes
      }
      :timed_out => parser.flush()
      else => return Heard.close()
    }

    var keys = List<u8>()
    while parser.next() is some(event) {
      sent = parser.last_bytes()
      keys.append(restate(event, sent, is_alone: sent == last_read))
    }

    if not keys.is_empty() { Heard.add(keys) }
  }
}

// What an event is taken for. The last three are guesses, since an Esc and the keys that were typed
// after it could have the same bytes.
type Reading =
  | escape
  | paste(Text)
  | certain_key       // a letter, say, or an arrow
  | noise             // bytes that mean nothing
  | useful_key        // one key, such as Alt-B or Home
  | unknown_sequence  // one key that means nothing here, or a terminal's reply
  | escape_then_key   // two keys, since the Alt key with these bytes would have no use

// Returns bytes that mean this event, whatever comes straight after them. `is_alone` says that
// nothing else arrived at the same instant.
fn restate(event: tui.Event, sent: [u8], is_alone: Bool) -> List<u8> {
  reading = Reading.new(event, sent)
  keys: List<u8> = match reading {
    :escape => copy whole_escape.bytes
    :paste(text) => concat([paste_start, text, paste_end])
    :certain_key | :useful_key => copy sent
    :noise | :unknown_sequence => []
    :escape_then_key => concat([whole_escape, sent[escape.size..]])
  }

  if is_doubtful(reading, is_alone) { concat([doubt_bytes, keys]) } else { keys }
}

// One key arrives alone, so a guess is in doubt if the way that its bytes arrived says otherwise.
table is_doubtful(reading: Reading, is_alone: Bool) -> Bool {
  :useful_key or :unknown_sequence | false => true
  :escape_then_key                 | true  => true
  _                                | _     => false
}

fn Reading.new(event: tui.Event, sent: [u8]) -> Reading {
  match event {
    :key(:escape, :plain) => :escape
    :paste(text) => :paste(text)
    :unknown(_) => if sent.starts_with(escape) { :unknown_sequence } else { :noise }
    _ if not sent.starts_with(escape) or is_like_an_arrow(sent) => :certain_key
    _ if edits_by_words(event) or is_like_home(sent) => :useful_key
    else => :escape_then_key
  }
}

// Arrows and the mouse often come in a rush, and nobody types their bytes.
fn is_like_an_arrow(sent: [u8]) -> Bool { sent is ['\x1b', '[', _, ..] }

// Home, End and F1 to F4 may be sent as Esc, O and a letter, which could also begin a name.
fn is_like_home(sent: [u8]) -> Bool { sent is ['\x1b', 'O', _, ..] }

fn edits_by_words(event: tui.Event) -> Bool {
  event is :key(:char('b' | 'd' | 'f') | :backspace, :alt)
}

// The keys that have been heard, and that the screen hasn't yet asked for.
type Backlog { batches: Deque<List<u8>> = Deque(), has_ended: Bool = false }

locked port Heard = Backlog { add, close, forget, is_closed, next }
default Heard = Backlog {}

const heard_more = tasks.Notify.new()

fn Backlog.add(edit self, take keys: List<u8>) {
  @batches.push_back(keys)
  heard_more.wake_all()
}

fn Backlog.close(edit self) {
  @has_ended = true
  heard_more.wake_all()
}

fn Backlog.forget(edit self) { @batches = Deque() }

fn Backlog.is_closed(self) -> Bool { @has_ended }

fn Backlog.next(edit self, max_bytes: Size) -> ScreenIo.read? {
  var keys = @batches.pop_front() else return if @has_ended { :closed } else { none }
  if keys.size > max_bytes { @batches.push_front(keys.split_off(max_bytes)) }
  :bytes(keys)
}

// Wraps the terminal's own provider, and gives the keys that were heard in place of reading any.
pub data Relay {}

pub Relay is ScreenIo {
  forward size, palette, is_full_screen, hold, release, draw, write, wait_for_resize

  fn read(self, max_bytes: Size) -> ScreenIo.read {
    :ok(answer) = heard_more.wait_for_item(() => Heard.next(max_bytes)) else return :canceled
    answer
  }

  // What was typed behind a Ctrl-Z was meant for the shell.
  fn suspend(self) -> ScreenIo.suspend {
    Heard.forget()
    ScreenIo.suspend()
  }
}
