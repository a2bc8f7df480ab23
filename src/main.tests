// Starts the real main on a simulated network, disk and clock. The tests that do so are in scenes/,
// with a file for each subject, and they share scenes/registers.tests and scenes/shop.tests.
import server/scenarios
import ./samples
import ./scenes/registers { clients, connect, token_of }

// Starts the server, and signs in the office and the registers east and west.
pub fn with_server(scenario: fn()) {
  settings: List<Text> = [
    "--listen",
    "127.0.0.1:8090",
    "--catalog",
    "catalog.json",
    "REGISTER_TOKENS=east:{token_of("east")},west:{token_of("west")}",
    "OFFICE_TOKENS=office:{token_of("office")}",
  ]
  scenarios.run(
    main,
    settings: settings.map(it => it[..]),
    files: [("catalog.json", samples.catalog_json)],
    () => {
      for client in clients { connect(client) }
      scenario()
    },
  )
}
