// Runs the real server on a simulated network, disk and clock. The tests that do so are in scenes/,
// with a file for each subject.
import server/scenarios

pub fn with_server(scene: fn()) {
  // A scene starts at 10:00 on 1 March 2027 in this zone.
  scenarios.run(
    main,
    settings: ["TIME_ZONE=Europe/Berlin", "ADMIN_NAME=olive", "ADMIN_PASSWORD=olive password"],
    scene,
  )
}
