// An event broker that stores each message once, in a fixed pool of pages, and divides its cost
// among the readers who have yet to read it.

// A panic while the broker is being edited would end the process.
must only panic explicitly

import cli
import net
import tasks
import server/config
import server/listener
import ./broker { Broker }
import ./endings
import ./hub { Hub, SharedBroker }
import ./pages { page_size }
import ./talk { ClientCount }
import ./topic { Allowance }

// An event broker in which slow readers pay for the memory that they hold.
data Options is cli.Cli {
  listen: net.Address,  // where clients connect
  pages: Allowance = 16_384,  // the size of the pool, in pages of 4096 bytes
  max_allowance: Allowance?,  // the most pages for one reader (default: a quarter of the pool)
  max_clients: ClientCount = 1024,  // the most connections at once
}

// The exit code is 2 for a bad option, and 1 for any other failure.
fn main() {
  Options { listen: address, pages, max_allowance, max_clients } = cli.read<Options>("broker")
  if not config.has_memory_for_growth(
    pages * page_size + max_clients * talk.buffer_size(max_clients)
  ) {
    fail config.exit_error(2, "there isn't enough memory: lower --pages or --max-clients")
  }

  with Hub = SharedBroker(Broker(pages, max_allowance else pages.ceil_div(4))) {
    has_listened = listener.serve(
      address.host,
      address.port,
      talk.options(max_clients),
      port => Console.line("listening on {address.line_with_port(port)}"),
      connection => talk.handle_connection(edit connection),
      endings.send_goodbye,
    )
    if not has_listened { tasks.quit(1) }
  }
}
