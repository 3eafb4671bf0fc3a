// Copies bytes both ways between a caller and a service.
import net
import tasks

const chunk_bytes = 64 << 10

// A peer that stops reading may have answered first, as a server does when it refuses an upload.
// This is how long that answer has to get through.
const last_answer_time = 1s

// How often a side that has finished sending is checked for having gone away.
const presence_interval = 5s

type Broken {}

// What the two tasks of one connection share.
shared port Directions = OpenDirections { changes, close_one, are_closed }

type OpenDirections { changes: tasks.Notify, count: Int = 2 }

fn OpenDirections.changes(self) -> tasks.Notify { @changes }

fn OpenDirections.close_one(edit self) {
  @count -= 1
  @changes.wake_all()
}

fn OpenDirections.are_closed(self) -> Bool { @count == 0 }

// Returns when both sides have finished sending, or either has broken off. A connection that wasn't
// finished is reset when it's closed, even by a crash, so a part can't be taken for the whole.
pub fn join(caller: net.Conn, service: net.Conn) {
  claim before forward(_, to) { Net.reset_on_close(to) called }

  Net.reset_on_close(caller)
  Net.reset_on_close(service)

  // How long a peer may go without reading is for the two of them to decide.
  tasks.idle_write_timeout(forever, () => {
    with Directions = OpenDirections { changes: tasks.Notify.new() } {
      _ = tasks.all(() => attend_to(caller, service), () => attend_to(service, caller))
    }
  }) catch Broken {} {}
}

fn attend_to(from: net.Conn, to: net.Conn) {
  forward(from, to)
  Directions.close_one()

  // Nothing reads `from` any more, and `to` may never send, so nothing else would notice it go.
  while not Directions.changes().wait_until(presence_interval, () => Directions.are_closed()) {
    is_all_delivered = Net.unacked_bytes(to) == 0
    if tasks.is_canceled() or (is_all_delivered and Net.peek(from) is :broken) { fail Broken {} }
  }
}

fn forward(from: net.Conn, to: net.Conn) {
  // One side is told that the other has finished only if it has, and all that it sent got through.
  claim before Net.shutdown(told) { told == to and last Net.read(from, _, _) returned :closed }
  claim before Net.shutdown(_) {
    every Net.write(_, _) returned outcome { outcome is :sent }
  }

  claim if succeeds { Net.shutdown(to) called }

  var chunk = List<u8>()
  loop {
    chunk.clear()
    match Net.read(from, edit chunk, chunk_bytes) {
      :ok(_) => {}
      :closed => return Net.shutdown(to)
      :malformed | :timed_out | :canceled => fail Broken {}
    }

    if Net.write(to, chunk) is not :sent {
      _ = tasks.sleep(last_answer_time)
      fail Broken {}
    }
  }
}
