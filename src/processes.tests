import exec { FakeExec, FakeStreams, Script, Scripts }
import ./logbook { Logbook }

with Exec, Scripts = FakeExec.new(), Net = FakeStreams.new(), Logbook = logbook.Backlog.new()

fn Processes.news_within(edit self, time: Duration) -> List<News> {
  var news = List<News>()
  _ = tasks.within(time, () => {
    while not tasks.is_canceled() {
      @wait()
      news += @take_news()
    }
  })

  news
}

test "a helper's whole lines are passed on, and then its exit" {
  Exec.register("/bin/sh", Script { steps: [:read_until("1 5\n"), :stdout("1 10\n2 1")], code: 3 })
  var processes = Processes.new()
  processes.start(4, "./double")
  processes.send(4, "1 5\n")
  expect processes.news_within(1s)
    == [:printed(4, :whole("1 10".bytes)), :ended(4, :ended("exited with code 3"))]
  expect Exec.calls == [["/bin/sh", "-c", "./double"]]
}

test "a start that fails is news too" {
  Exec.register("/bin/sh", Script { runnable: false })
  var processes = Processes.new()
  processes.start(0, "./double")
  processes.send(0, "1 5\n")
  expect processes.news_within(1s) == [:ended(0, :ended("couldn't be started"))]
}

test "a stopped process isn't mistaken for its replacement" {
  Exec.register("/bin/sh", Script { steps: [:read_to_end] })
  stubborn = Script { steps: [:sleep(500ms), :stdout("1 10\n"), :sleep(1h)], ignores_signals: true }
  Exec.register_once("/bin/sh", stubborn)
  var processes = Processes.new()
  processes.start(0, "./double")
  processes.stop(0)
  processes.start(0, "./double")
  expect processes.news_within(5s) == [] and Exec.signals.has(:kill)
}

test "at the end, only a helper that ignores the end of its input is signaled" {
  lingers = each(false, true)
  Exec.register("/bin/sh", Script { steps: [if lingers { :sleep(1h) } else { :read_to_end }] })
  var processes = Processes.new()
  processes.start(0, "./double")
  processes.finish()
  expect Exec.signals.has(:term) == lingers
}
