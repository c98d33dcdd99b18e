// Tests of the view as a whole. Those of each subject are in view_tests/. They all type into the
// view, with no terminal, and start from the sample collection.
import ./storage
import /test/keystrokes { list_all }
import ./view_tests/helpers/users { User, disk_with_sample }

with Fs, Disk, FileInfo, FileControl = disk_with_sample()

type Columns = Int where 1 <= it <= 100
type Rows = Int where 1 <= it <= 30

test "whatever keys two users press, neither crashes and the file stays valid" (
  choices: List<(Bool, u8)>,
  size: (Columns, Rows),
) {
  var users = [User.new(size), User.new()]
  for edit user in users { user.press("\r") }
  for (is_first, choice) in choices {
    edit user = users[if is_first { 0 } else { 1 }]
    events = user.session.active_events()
    user.session.send_event(events[choice % events.size])
    _ = user.frame()
  }

  _ = storage.load("plants.json")
}

test "a scanner's line feed wipes no message, whichever form it ends" {
  (keys, message) = each(
    ("{list_all}aK\rK000101", "K (K000101) is already a duplicate of H0001."),
    ("{list_all}aK\rK000102", "Added the duplicate."),
  )

  var user = User.new()
  expect user.press("{keys}\r\n").contains(message)
}
