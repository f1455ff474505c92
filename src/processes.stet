// The helpers' processes and pipes.
import children { Children }
import exec
import net
import tasks
import ./lines { Line, AnswerSplitter }
import ./logbook
import ./values { Problem }

// How long a helper has to clean up, between SIGTERM and SIGKILL.
pub const grace = 1s

pub type News = printed(helper: Size, Line) | ended(helper: Size, Problem) | logged(List<u8>)

// A process that's being stopped may overlap with its replacement, so each has its own serial.
data Key { helper: Size, serial: Int }
unique type Process { key: Key, output: AnswerSplitter }

pub unique type Processes {
  children: Children<Key>,
  // Each helper's process. Whatever an earlier one still answers is dropped.
  current: Map<Size, Process> = Map(),
  last_serial: Int = 0,
}

pub fn Processes.new() -> Processes {
  // A helper has one question at a time, so nothing needs to queue behind it.
  Processes { children: Children<Key>.new(max_queued_bytes: 0) }
}

// A failure to start is reported by `take_news`.
pub fn Processes.start(edit self, helper: Size, command_line: Str) {
  options = exec.Start {
    input: :pipe,
    output: :pipe,
    // A helper that shared the real log would block when that was full, and die when it closed.
    error: :pipe,
    // All that the helper starts dies with it, even if the coordinator is killed.
    group: :tree(0s),
    input_permit: exec.any_input(),
  }

  @last_serial += 1
  key = Key { helper, serial: @last_serial }
  started = exec.start(exec.any_shell("/bin/sh", command_line), options)
  if not @children.add(key, started, stop: exec.StopOptions { grace }) { panic("keys are unique") }
  @current[helper] = Process { key, output: AnswerSplitter.new() }
}

pub fn Processes.send(edit self, helper: Size, line: Str) {
  process = @current.get(helper) else panic("only a running helper is asked")

  // A process that can't take the line has exited or stopped reading. Its exit or its silence is
  // what reports that, and says more.
  _ = @children.send(process.key, line)
}

pub fn Processes.stop(edit self, helper: Size) {
  if @current.swap_remove(helper) is some(process) { @children.stop(process.key) }
}

// Moves bytes through the pipes until there may be news. Canceling it loses nothing.
pub fn Processes.wait(edit self) { @children.wait() }

pub fn Processes.take_news(edit self) -> List<News> {
  var news = List<News>()
  while @children.next() is some(event) {
    match take event {
      :output(key, chunk) => {
        edit process = @current.get(key.helper) else continue
        if process.key != key { continue }
        for line in process.output.split(chunk) { news.push(:printed(key.helper, line)) }
      }
      :exited(key, result) => if @current.get(key.helper)?.key == key {
        news.push(:ended(key.helper, :ended(values.shortened(describe(result.status)))))
      }
      :error(_, chunk) => news.push(:logged(chunk))
      :writable(_) => {}
    }
  }

  news
}

fn describe(status: exec.ExitStatus) -> Text {
  match status {
    :exited(code) => "exited with code {code}"
    :killed(signal) => "was killed by signal {signal}"
    :not_runnable => "couldn't be started"
    :failed(reason) => "couldn't be started ({reason})"
    :needs_terminal => "needed the terminal"
    :timed_out | :too_large | :canceled => "was stopped"
  }
}

// Closes the helpers' input, which asks them to exit, and soon stops those that don't. In a task
// that's been canceled, it stops them at once.
pub fn Processes.finish(take self) {
  for _, process in @current { @children.close(process.key) }
  _ = tasks.within(grace, () => @wait_for_exits())

  // `Children.stop_all` would drop what they log as they clean up.
  for _, process in @current { @children.stop(process.key) }
  tasks.uncanceled(forever, () => @wait_for_exits())
}

fn Processes.wait_for_exits(edit self) {
  while not @children.is_empty() and not tasks.is_canceled() {
    @wait()
    for news in @take_news() {
      if news is :logged(bytes) { logbook.relay(bytes) }
    }
  }
}

// The program's log, as a stream whose writes let other tasks run. Call this once.
pub fn open_standard_error() -> net.ConnId? {
  if Exec.standard_stream(:error) is :ok(stream) { stream } else { none }
}
