// Starts the real server on a simulated network, disk and clock, for the tests in src/scenes/. Each
// begins on 2027-03-01.
import server/scenarios

const first_officer = ["OFFICER_NAME=officer", "OFFICER_PASSWORD=officer password"]

pub fn with_server(scene: fn()) { scenarios.run(main, settings: first_officer, scene) }

// Here a start with EXTRA_NAME and EXTRA_PASSWORD adds an officer, and removes none.
pub fn with_earlier_officers(scene: fn()) {
  scenarios.run(main_after_earlier_version, settings: first_officer, scene)
}

// An earlier version added officers and removed none.
fn main_after_earlier_version() -> u8 {
  with saved_state.Store = database.open() {
    members.add_admin_from_env("EXTRA_NAME", "EXTRA_PASSWORD", database, access.officer_role)
  } catch e {
    panic("{e}")
  }

  main()
}
