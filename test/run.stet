// A hundred stations report the same page to the built server, over real sockets.
import exec
import net
import settings
import unix

fn main() {
  program = Env.get("PROGRAM") else panic("PROGRAM isn't set")
  port = settings.port("PORT") else panic("PORT isn't set")
  command = exec.any_program(program, ["--listen", "127.0.0.1:{port}"])
  :started(server) = exec.start(command, exec.Start { output: :pipe, error: :inherit })
    else panic("the server didn't start")
  if Exec.stream(server, :output)?.next() is none { panic("the server didn't start") }

  var stations = List<net.Conn>(), new_count = 0
  for _ in 0..100 { stations.push(net.connect("127.0.0.1", port)) }
  for station in stations { station.add("PAGE 1901-03-04 100 main 1\n".bytes) }
  for station in stations {
    match (station.next() else []).utf8_lossy() {
      "OK new\n" => new_count += 1
      "OK rescan\n" => {}
      else => panic("a page wasn't confirmed")
    }
  }

  if new_count != 1 { panic("one page was new {new_count} times") }

  // On Windows, :term is a kill.
  stopped = exec.stop(server, :term, 10s)
  if stopped is not :exited(0) and Process.system() is not :windows {
    panic("the server didn't stop cleanly")
  }
}
