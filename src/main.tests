// The tests that run the real main on a simulated machine are in scenes/, a file for each subject.

import server/scenarios

// A setting is an environment variable, as "NAME=value".
pub fn play(settings: [Str] = [], files: [(Str, [u8])] = [], scene: fn()) {
  scenarios.run(main, autostart: false, settings: settings, files: files, scene)
}
