// Leads a convenience store's registers through sales and returns. README.md has the protocol.
import cli
import net
import settings
import system
import tasks
import server/config
import server/listener
import server/saved_state
import server/saved_state_disk
import ./access { Access }
import ./catalog { Catalog, CatalogFile }
import ./dialogue
import ./state { database }
import ./talk

// The dialogue's claim about what's saved would mean little if other code could save too.
claim never uses saved_state.Database.change except [dialogue.run]

data Options {
  listen: net.Address,  // where registers connect
  catalog: cli.File,    // the JSON file of products and offers
  data: cli.File?,      // the folder for members, coupons and sales (data by default)
}

Options is cli.Cli { catalog as "--catalog" }

fn read_catalog(file: Path) -> Catalog {
  Catalog(settings.json_file<CatalogFile>(file)) catch catalog.Mistake(mistake) {
    fail config.exit_error(2, "the catalog can't be used: {mistake}")
  }
}

fn serve(address: net.Address, access: Access, on_sale: Catalog) {
  has_listened = listener.serve(
    address.host,
    address.port,
    talk.options,
    port => Console.line("listening on {address.line_with_port(port)}"),
    connection => talk.handle_connection(edit connection, access, on_sale),
    talk.send_goodbye,
  )
  if not has_listened { tasks.quit(1) }
}

fn main() {
  system.private_file_modes()  // so that this machine's other users can't read what it saves
  options = cli.read<Options>("checkout")
  access = Access.from_env()
  on_sale = read_catalog(options.catalog.path())
  data: Path = options.data?.path() else "data"
  with saved_state.Store = saved_state_disk.open_in(database, data) {
    database.upkeep().run(() => serve(options.listen, access, on_sale))
  }
}
