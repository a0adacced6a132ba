// Tries the built server, with real sockets and files.
import exec
import unix
import ./deals { new_deal }
import ./server { Made, kill, start }

fn main() {
  first = start(log: :inherit)
  deal = new_deal("shop")

  // The project is really on the disk.
  kill(first)
  second = start(log: :inherit)
  if deal.agency.get_json<Made>("/projects/{deal.project}").id != deal.project {
    panic("the project is lost")
  }

  // On Windows, :term is a kill.
  stopped = exec.stop(second, :term, 10s)
  if stopped is not :exited(0) and Process.system() is not :windows {
    panic("the server didn't stop cleanly")
  }
}
