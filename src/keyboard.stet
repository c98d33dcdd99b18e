// Hears each key as it's pressed, even while the screen is busy with the file.
//
// A terminal sends Alt-B as Esc and b, and Home as Esc, O and H. Only the pause after an Esc shows
// that it was a key of its own, and keys that are left waiting lose their pauses. So a thread that
// has nothing else to do reads them, and passes them on in a form that needs no pause.
import cores
import screen_io { ScreenIo }
import tasks
import extra/tui

// Esc as kitty's keyboard protocol writes it, which can't be the start of another key.
const whole_escape = "\x1b[27u"

// Comes ahead of keys that may have been misread. No keyboard has such a key.
pub const doubt = tui.Event.key(:char('?'), :super_ctrl_alt_shift)
const doubt_bytes = "\x1b[63;16u"

// As in term_ui, a longer paste arrives as several.
const max_paste_bytes = 16 << 20

pub data NoThread {}

pub NoThread is Shown {
  fn text(self) -> Text { "the system refused a thread to read it" }
}

locked port Listener = cores.Crew<Bool>

// Listens to the terminal until `body` ends. That gets the keys through a `Relay`.
pub fn listen_during<R: Copy + Owned, E: Copy>(body: concurrent fn() -> R fails E) -> R {
  with Listener = cores.Crew<Bool>.new() {
    cores.with_threads(
      Listener,
      () => {
        if not Listener.start(true) { fail NoThread {} }
        outcome = body()
        Heard.close()
        outcome
      },
      _ => tasks.cancel_when(listen, () => _ = heard_more.wait_until(() => Heard.is_closed())),
    )
  }
}

fn listen() {
  var parser = tui.InputParser.new(max_paste_bytes), last_read = List<u8>()
  loop {
    match tasks.limit_waits(parser.next_timeout() else forever, () => Stdin.read(64 << 10)) {
      :ok(bytes) => {
        parser.push(bytes)
        last_read = bytes
      }
      :timed_out => parser.flush()
      else => return Heard.close()
    }

    var keys = List<u8>()
    while parser.next() is some(event) {
      sent = parser.last_bytes()
      keys.append(restate(event, sent, is_alone: sent == last_read))
    }

    if not keys.is_empty() { Heard.add(keys) }
  }
}

// Returns bytes that mean this event, whatever comes straight after them.
//
// A slow connection can take out pauses too. Bytes that could be one key or several are judged by
// whether they arrived alone, as one key does, and by whether that one key would have any use.
// Where the two disagree, there's doubt.
fn restate(event: tui.Event, sent: [u8], is_alone: Bool) -> List<u8> {
  doubt_if_one_key = if is_alone { "" } else { doubt_bytes }
  doubt_if_several = if is_alone { doubt_bytes } else { "" }
  match (event, sent) {
    (:key(:escape, :plain), _) => copy whole_escape.bytes
    (:paste(text), _) => concat(["\x1b[200~", text, "\x1b[201~"])
    (:unknown(_), ['\x1b', ..]) => copy doubt_if_one_key.bytes
    (:unknown(_), _) => []

    // Arrows and the mouse often come in a rush, and nobody types their bytes.
    (_, ['\x1b', '[', _, ..]) => copy sent
    (:key(:char('b' | 'd' | 'f') | :backspace, :alt), _) | (_, ['\x1b', 'O', _, ..]) =>
      concat([doubt_if_one_key, sent])
    (_, ['\x1b', ..]) => concat([doubt_if_several, whole_escape, sent[1..]])
    else => copy sent
  }
}

// The keys that have been heard, and that the screen hasn't yet asked for.
type Backlog { batches: Deque<List<u8>> = Deque(), has_ended: Bool = false }

locked port Heard = Backlog { add, close, forget, is_closed, next }
default Heard = Backlog {}

const heard_more = tasks.Notify.new()

fn Backlog.add(edit self, take keys: List<u8>) {
  @batches.push_back(keys)
  heard_more.wake_all()
}

fn Backlog.close(edit self) {
  @has_ended = true
  heard_more.wake_all()
}

fn Backlog.forget(edit self) { @batches = Deque() }

fn Backlog.is_closed(self) -> Bool { @has_ended }

fn Backlog.next(edit self, max_bytes: Size) -> ScreenIo.read? {
  var keys = @batches.pop_front() else return if @has_ended { :closed } else { none }
  if keys.size > max_bytes { @batches.push_front(keys.split_off(max_bytes)) }
  :bytes(keys)
}

// Wraps the terminal's own provider, and gives the keys that were heard in place of reading any.
pub data Relay {}

pub Relay is ScreenIo {
  forward size, palette, is_full_screen, hold, release, draw, write, wait_for_resize

  fn read(self, max_bytes: Size) -> ScreenIo.read {
    :ok(answer) = heard_more.wait_for_item(() => Heard.next(max_bytes)) else return :canceled
    answer
  }

  // What was typed behind a Ctrl-Z was meant for the shell.
  fn suspend(self) -> ScreenIo.suspend {
    Heard.forget()
    ScreenIo.suspend()
  }
}
