// A scene runs the real main on a simulated network, disk and clock. The scenes are in src/scenes,
// by subject, and this is here because only main's own tests can name it.
import server/scenarios

pub fn run_scene(settings: [Text], files: [(Str, [u8])], scenario: fn()) {
  scenarios.run(main, settings: settings, files: files, scenario)
}
